# Notes

## Open questions about the spec
There are none.

## Rules that must always hold
1. A tie counts only after both people agree. Nobody agrees for both sides, or for someone else who has an account.
2. Nobody becomes their own ancestor.
3. Adoptive ties count the same as birth ties.
4. A relative sees one of your contact details only if one of your circles includes them and shares that detail. That goes for organizers too.
5. A block beats every circle. Nobody whom an offline relative or their helper blocks gets that relative's details.
6. A separation never removes a child's access through either parent. It changes only what the two partners can see.
7. Only you can change your contact details, circles and blocks, and only you can see your circles and blocks. For an offline relative, only their helper can.
8. Only an organizer removes a tie, and each removal is recorded for good, with its reason.
9. Only an organizer lets someone in. Until then they see nothing of the family, and the family sees nothing of them.
10. Nobody can rename someone else who has an account or an invitation, not even an organizer.
11. Only you can end your block of someone who keeps their sign-in address, however it's typed.
12. Nobody ends your partnership but you, your living partner, or an organizer on the record. Only their helper acts for an offline partner.
13. Nobody is tied to an offline relative, or to someone in memory who has living family, unless one of their living family agrees.
14. Being a helper never shows you a detail of anyone but those you look after.
15. Nobody takes an offline relative's place unless the helper and a different organizer both agree. Nobody who is already in the family, or invited, takes one.
16. A detail that a helper has entered for an offline relative is never replaced by the helper's own.
17. A care-of detail is always the helper's as it is now, and is always marked as theirs.
18. A helper's own blocks aren't copied to someone who gets an account.
19. No new invitation goes to an address that's named for an offline relative.
20. A circle is added only by pressing "Share with this circle". Enter in a field never adds one.
21. No tie is proposed as yours unless you chose that. If the person whose tie you're filling in is removed, the form says so, and proposes nothing until you choose again.
22. The diagram shows every tie among its people, apart from former partnerships, and suggests no other. No line touches or passes behind the box of anyone whom it doesn't join, or hangs from a couple who aren't that child's parents.

## Who may see and do what
- **A visitor** can sign in, or join with a code that's mailed to them.
- **Someone who has joined** waits to be let in.
- **A relative** sees everyone's name and caption, and who is whose parent or partner. They keep their own details, circles and blocks. They propose ties for themselves, and answer the ones that are proposed to them. They can add someone *in memory*, and are then that person's *keeper*, or an *offline relative*, who is living and has no account, and are then their *helper*.
- **An organizer** is a relative who also lets people in, invites them, disables accounts, makes other organizers and removes ties. They see the address that each person signs in with.
- **Someone's keeper and the organizers** *speak for* a person in memory. They can rename or remove them, see their ties' kinds and removals, and see, decline and withdraw their requests. They propose and confirm that person's ties while there's no living family.
- **An offline relative's helper and the organizers** speak for them in the same way, but only the helper renames them, keeps their details, circles and blocks, names the address that they'll sign in with, and records their separation or their death.
- **The living family** of someone who is in memory or offline are the accounts that confirmed ties reach from them, directly or through others who are in memory or offline. They include the helper of each offline relative so reached, and an offline relative's own. A former partnership doesn't count, and a disabled account does. Only they propose and confirm that person's ties, and they too see, decline and withdraw their requests. They gain nothing else. If the proposer is the only one, the keeper or an organizer confirms.

## Other rules that a user would notice
- Nothing is shared until you add a circle. The address that you sign in with isn't one of your details.
- Whoever is let in gets every "Everyone" circle's details at once. Nobody can block someone who is still waiting.
- "Out to first cousins" is up to two generations up from you, and then up to two down, and your own partner. Great-grandparents, great-aunts and cousins once removed are in "out to second cousins".
- A partnership brings no stepchildren into a circle. To include them, choose "descendants of" your partner. After a separation, a former partner stays in that circle and in "Everyone", unless they're blocked.
- "Someone and their descendants" includes that person. "With partners" adds the current partner of everyone in the circle, and none of that partner's family.
- Two addresses are the same just when sign-in takes them for one, even if they were saved by an earlier release. So capitals make no difference, nor whether an accent is typed with its letter or after it. But é isn't e, ß isn't ss, and jo+2@ isn't jo@.
- Each person needs an address of their own. One that's been invited can't be invited under another name until that invitation is withdrawn.
- Two people may have the same name and caption, and then only organizers can tell them apart, by their addresses. The screens for ties and for sharing give each person's caption with their name.
- There's no limit on the people in memory, offline relatives, requests or circles that a relative adds.
- Two people have at most one tie and one open request between them.
- Both sides of a request are judged as it's confirmed. If its proposer can no longer agree for their side, it waits and says why, and they can still see and withdraw it. If the only one who could answer is disabled, it waits for them, and doesn't say that they're disabled.
- A request that's declined just goes, and can be made again. Whoever can answer a request is mailed, as it's made or when it passes to them later, as by a change of ties, a promotion or being enabled again. That's unless they were mailed about one in the last 24 hours. It isn't mailed later in that case, and shows only on the site.
- A tie never changes its kind, except between partners and former partners. To correct one, an organizer removes it and its people agree it again.
- Former partners can't become parent and child. If the proposer may not know of the partnership, the proposal is taken, and it's refused only at the confirmation, with no reason.
- Either partner can record a separation alone. If one is in memory, only the living one can, and if both are, the keeper of either or an organizer can. Getting back together takes both.
- Someone who is blocked isn't told, and sees just what anyone outside your circles does. A block is one-way, and doesn't hide your name or your ties.
- When an invitation is withdrawn, whoever next has its address starts out blocked by the same people, whatever their name, and however the address is typed. Those people see the block once the newcomer is in the family, and can lift it then. Nobody else can tell. Earlier releases saved too little of a withdrawn address to tell a few look-alikes apart, such as İ and a dotted i, so such a block passes to either.
- Whether a tie is by birth or adoption, that two people were once partners, and why a tie was removed, are shown only to its two people, whoever speaks for them, and organizers.
- Once someone has joined or accepted, their account can only be disabled, and never removed or put in memory. Their name stays in every directory.
- A disabled account's ties still count, but its details are shown to nobody, since its owner can no longer take them back. Its requests are withdrawn, and so are those that a demoted organizer made for others, even as a keeper, a helper or living family.
- Someone who is in memory or offline can be removed once they have no ties. A circle of their descendants is then empty, and an offline relative's details, circles, blocks and named address are erased.
- An offline relative is a living person in the directory, the download and the diagram. Their card, their page and their ties' requests say who looks after them.
- An offline relative's circles are measured from their own place in the family, and even the helper's directory has just what those give. Their "who sees what" says when it's the helper's own block that keeps someone out. While the helper is disabled, their details are shown to nobody.
- Where a reader would get an offline relative's email, phone or address, and it's blank or only spaces, they get the helper's, *care of* the helper. That's if the helper's isn't blank too, and the helper is the reader or shares that detail with them. Otherwise there's no detail and no mark. Nothing is copied, so it ends when the relative gets an account or dies.
- A care-of detail is marked "c/o Ann", with any caption that she has, in the directory and on the relative's page. It's counted and searched like any other. The helper's form keeps blank fields blank, and the relative's "who sees what" goes by their circles, whether or not a detail is blank.
- An offline relative reads nothing, so previews, counts and "who sees what" leave them out. Anyone can block or unblock them in advance, from their page, and a helper can do that for those they look after.
- The helper can name, change or clear the address that an offline relative will sign in with. Nothing is mailed, and the helper learns nothing of who has it. One address can be named for several people, and organizers are then offered each.
- A new invitation to a named address is refused, and nothing is mailed or saved. The refusal names each such relative and their helper, and says that the person should join there and wait to be let in. Only organizers learn this. An invitation that's already open can be resent, and an address that already has an account is refused as any such address is.
- When someone who joined at that address is waiting, an organizer other than the helper can let them in as that relative, unless the address is no longer named or either account is disabled. Once they've been let in under their own name, it's too late.
- Whoever takes a place has its name, caption, ties, removal records, details and own blocks, and is in the circles that name it. Blocks of that relative hold, and so do those that follow the address. The relative's circles go, open requests for their ties are withdrawn, and the helper loses all that being their helper gave.
- A death is recorded after a warning, and can't be undone. The offline relative is then in memory, with the helper as keeper. Their ties and requests stay, and their details, circles, blocks and named address are erased.
- In the diagram, birth and adoption look alike, and lines may cross. Partners are side by side, even if that puts one of them rows below their parents. Where they can't be, as with a third partner, their line runs under the row, and their children hang from a dot on it.
- A phone number is a link only if it's one plain number, with no extension or note.
- The download has everyone whose details you can see, whatever is in the search box. A phone number there starts with a ', so that a spreadsheet keeps its leading 0 or +. A care-of detail is unmarked in its usual column, and the last column, "Care of", names the helper and those details in the columns' order, as in "Ann: phone, address".
