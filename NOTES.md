# Notes

README.md says who is who, what's proved, and what the known limits are.

## Open questions about the spec
There are none.

## Rules that must always hold
1. A tie counts only after both people agree. Nobody agrees for both sides, or for someone else who has an account. Nobody is tied to an offline relative, or to someone in memory who has living family, unless one of their living family agrees.
2. No tie is proposed as yours unless you chose that. If the person whose tie you're filling in is removed, the form says so, and proposes nothing until you choose again.
3. Nobody becomes their own ancestor.
4. Adoptive ties count the same as birth ties.
5. Nobody ends your partnership but you, your living partner, or an organizer on the record. Only their helper acts for an offline partner.
6. A separation never removes a child's access through either parent. It changes only what the two partners can see.
7. Only an organizer removes a tie, and each removal is recorded for good, with its reason.
8. Only an organizer lets someone in. Until then they see nothing of the family, and the family sees nothing of them.
9. Nobody can rename someone else who has an account or an invitation, not even an organizer.
10. A relative sees one of your contact details only if one of your circles includes them and shares that detail. That goes for organizers too, and being a helper never shows you a detail of anyone but those you look after.
11. Only you can change your contact details, circles and blocks, and only you can see your circles and blocks. For an offline relative, only their helper can.
12. A circle is added only by pressing "Share with this circle". Enter in a field never adds one.
13. A block beats every circle. Nobody whom an offline relative or their helper blocks gets that relative's details. Only you can end your block of someone who keeps their sign-in address, however it's typed.
14. A care-of detail is always the helper's as it is now, is always marked as theirs, and never replaces one that was entered for the offline relative.
15. Nobody takes an offline relative's place unless the helper and a different organizer both agree. Nobody who is already in the family, or invited, takes one, and no new invitation goes to an address that's named for one. Whoever takes a place gets none of the helper's own blocks.
16. The diagram shows every tie among its people, apart from former partnerships, and suggests no other. No line touches or passes behind the box of anyone whom it doesn't join, or hangs from a couple who aren't that child's parents.

## Other rules that a user would notice

### People and accounts
- Two people may have the same name and caption, and then only organizers can tell them apart, by their addresses. The screens for ties and for sharing give each person's caption with their name, and a picker numbers those who still look alike, as in "Sam #2".
- There's no limit on the people in memory, offline relatives, requests or circles that a relative adds.
- Each person needs a sign-in address of their own, and it isn't one of their details. One that's been invited can't be invited under another name until that invitation is withdrawn.
- Two addresses are the same just when sign-in takes them for one, whichever release saved them. So capitals make no difference, nor whether an accent is typed with its letter or after it. But é isn't e, and ß isn't ss.
- Once someone has joined or accepted, their account can only be disabled, and never removed. Their name stays in every directory, and their ties still count.
- A disabled account's requests are withdrawn. So are those that a demoted organizer made for others, even as a keeper, a helper or living family.
- Someone who is in memory or offline can be removed once they have no ties. A circle of their descendants is then empty.

### Ties and requests
- Two people have at most one tie and one open request between them. A request that's declined just goes, and can be made again.
- If a request's proposer can no longer agree for their side, it waits and says why, and they can still see and withdraw it. If the only one who could answer is disabled, it waits for them, and doesn't say that they're disabled.
- Whoever can answer a request is mailed, as it's made or when it passes to them later, as by a change of ties, a promotion or being enabled again. There are two exceptions: someone who was mailed about one in the last 24 hours, and someone who is still invited. They aren't mailed about it later, and it shows only on the site.
- A tie never changes its kind, except between partners and former partners. To correct one, an organizer removes it and its people agree it again.
- If one partner is in memory, only the living one can record a separation. If both are, the keeper of either or an organizer can. Getting back together takes both.
- Former partners can't become parent and child. If the proposer may not know of the partnership, the proposal is taken, and it's refused only at the confirmation, with no reason.
- Whether a tie is by birth or adoption, that two people were once partners, and why a tie was removed, are shown only to its two people, whoever speaks for them, and organizers.
- A removal's record shows the two names as they were then. It shows their captions, and the organizer's name, as they are today.

### Circles and blocks
- "Out to first cousins" is up to two generations up from you, and then up to two down, and your own partner. Great-grandparents, great-aunts and cousins once removed are in "out to second cousins".
- "Someone and their descendants" includes that person. "With partners" adds the current partner of everyone in the circle, and none of that partner's family.
- A partnership brings no stepchildren into a circle. To include them, choose "descendants of" your partner. After a separation, a former partner stays in that circle and in "Everyone", unless they're blocked.
- Someone who is blocked isn't told, and sees just what anyone outside your circles does. A block is one-way, and doesn't hide your name or your ties.
- If a block has followed an address to a newcomer, its owner sees it once that person is in the family, and can lift it then. Nobody else can tell.

### Offline relatives
- An offline relative is a living person in the directory, the download and the diagram. Their card, their page and their ties' requests say who looks after them.
- Their circles are measured from their own place in the family, and even the helper's directory has just what those give. Their "who sees what" says when it's the helper's own block that keeps someone out.
- They read nothing, so previews, counts and "who sees what" leave them out. Anyone can block or unblock them in advance, from their page, and a helper can do that for those they look after.
- A detail that's only spaces counts as blank. One that's care of the helper is marked "c/o Ann", with any caption that she has, and is counted and searched like any other. In the download it's unmarked in its usual column, and the last column, "Care of", names the helper and those details in the columns' order, as in "Ann: phone, address". Nothing is copied, so it ends when the relative gets an account or dies.
- The helper can name, change or clear the address that an offline relative will sign in with. Nothing is mailed, and the helper learns nothing of who has it. One address can be named for several people, and organizers are then offered each. A new invitation to it is refused, with nothing mailed or saved. That refusal is only for organizers. It names each such relative and their helper, and says that the person should join there and wait to be let in. An open invitation can still be resent, and an address that has an account gets the usual refusal.
- Whoever takes a place is in the circles that name that relative, and the helper loses all that being their helper gave. Once someone has been let in under their own name, it's too late.
- A death is recorded after a warning, and the helper is then the keeper.

### The diagram and the directory
- In the diagram, birth and adoption look alike, and lines may cross. Partners are side by side, even if that puts one of them rows below their parents. Where they can't be, as with a third partner, their line runs under the row, and their children hang from a dot on it.
- A phone number is a link if it has only digits, spaces, dashes, dots and brackets, after any leading +. The link dials all of its digits, apart from the "(0)" after a country code. Anything else, such as "ext. 12" or a note, leaves it as plain text.
- The download has everyone whose details you can see, whatever is in the search box. A phone number there starts with a ', so that a spreadsheet keeps its leading 0 or +.
