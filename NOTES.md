# Notes

## Open questions about the spec
- **May a refusal hint at a former partnership?** Former partners can't become parent and child, and living family aren't shown who were once partners. So their proposal of such a tie is taken like any other, and it's refused only at the confirmation, with no reason. Someone who confirms for a person in memory could guess from that. The alternative is to let the new tie replace the former partnership.

## Rules that must always hold
1. A tie counts only after both people agree. Nobody agrees for both sides, or for someone else who has an account.
2. Nobody becomes their own ancestor.
3. Adoptive ties count the same as birth ties.
4. A relative sees one of your contact details only if one of your circles includes them and shares that detail. That goes for organizers too.
5. A block beats every circle.
6. A separation never removes a child's access through either parent. It changes only what the two partners can see.
7. Only you can change your contact details, circles and blocks, and only you can see your circles and blocks.
8. Only an organizer removes a tie, and each removal is recorded for good, with its reason.
9. Only an organizer lets someone in. Until then they see nothing of the family, and the family sees nothing of them.
10. Nobody can rename someone else who has an account or an invitation, not even an organizer.
11. Only you can end your block of someone who keeps their sign-in address.
12. Nobody ends your partnership but you, your living partner, or an organizer on the record.
13. Nobody is tied to someone in memory who has living family unless one of that family agrees.

## Who may see and do what
- **A visitor** can sign in, or join with a code that's mailed to them.
- **Someone who has joined** waits to be let in.
- **A relative** sees everyone's name and caption, and who is whose parent or partner. They keep their own details, circles and blocks. They propose ties for themselves, and answer the ones that are proposed to them. They can add someone *in memory*, and are then that person's *keeper*.
- **An organizer** is a relative who also lets people in, invites them, disables accounts, makes other organizers and removes ties. They see the address that each person signs in with.
- **Someone's keeper and the organizers** *speak for* a person in memory. They can rename or remove them, see their ties' kinds and removals, and see, decline and withdraw their requests. They propose and confirm that person's ties while there's no living family.
- **The living family** of someone in memory are the accounts that confirmed ties reach from them, directly or through others in memory. A former partnership doesn't count, and a disabled account does. Only they propose and confirm that person's ties, and they too see, decline and withdraw their requests. They gain nothing else. If the proposer is the only one, the keeper or an organizer confirms.

## Other rules that a user would notice
- Nothing is shared until you add a circle. The address that you sign in with isn't one of your details.
- Whoever is let in gets every "Everyone" circle's details at once. Nobody can block someone who is still waiting.
- "Out to first cousins" is up to two generations up from you, and then up to two down, and your own partner. Great-grandparents, great-aunts and cousins once removed are in "out to second cousins".
- A partnership brings no stepchildren into a circle. To include them, choose "descendants of" your partner. After a separation, a former partner stays in that circle and in "Everyone", unless they're blocked.
- "Someone and their descendants" includes that person. "With partners" adds the current partner of everyone in the circle, and none of that partner's family.
- Each person needs an address of their own. One that's been invited can't be invited under another name until that invitation is withdrawn.
- Two people may have the same name and caption, and then only organizers can tell them apart, by their addresses. The screens for ties and for sharing give each person's caption with their name.
- There's no limit on the people in memory, requests or circles that a relative adds.
- Two people have at most one tie and one open request between them.
- Both sides of a request are judged as it's confirmed. If its proposer can no longer agree for their side, it waits and says why, and they can still see and withdraw it. If the only one who could answer is disabled, it waits for them, and doesn't say that they're disabled.
- A request that's declined just goes, and can be made again. Whoever can answer a request is mailed, as it's made or when it passes to them later, as by a change of ties, a promotion or being enabled again. That's unless they were mailed about one in the last 24 hours. It isn't mailed later in that case, and shows only on the site.
- A tie never changes its kind, except between partners and former partners. To correct one, an organizer removes it and its people agree it again.
- Either partner can record a separation alone. If one is in memory, only the living one can, and if both are, the keeper of either or an organizer can. Getting back together takes both.
- Someone who is blocked isn't told, and sees just what anyone outside your circles does. A block is one-way, and doesn't hide your name or your ties.
- When an invitation is withdrawn, whoever next has its address starts out blocked by the same people, whatever their name, and however the address is capitalized. Those people see the block once the newcomer is in the family, and can lift it then. Nobody else can tell.
- Whether a tie is by birth or adoption, that two people were once partners, and why a tie was removed, are shown only to its two people, whoever speaks for them, and organizers.
- Once someone has joined or accepted, their account can only be disabled, and never removed or put in memory. Their name stays in every directory.
- A disabled account's ties still count, but its details are shown to nobody, since its owner can no longer take them back. Its requests are withdrawn, and so are those that a demoted organizer made for others, even as a keeper or as living family.
- Someone in memory can be removed once they have no ties. A circle of their descendants is then empty.
- A phone number is a link only if it's one plain number, with no extension or note.
- The download has everyone whose details you can see, whatever is in the search box. A phone number there starts with a ', so that a spreadsheet keeps its leading 0 or +.
