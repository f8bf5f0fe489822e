# Reviews

## 2027-01-09, of bfcefcd

I read the server and the page, and ran the built program by its calls and in Chromium. I tried namesakes in the pickers, odd text, eleven pairs of spellings of an address, joining at an invited address, two organizers demoting each other at once, lost and late replies, a repeated call, random clicks, and a kill during writes. I also built a family of 400 accounts and 200 offline relatives, in which the five queries that I timed took 11 ms or less. I saw no panic and no lost data.

### Bugs, worst first
The first is rare, but breaks a rule that must always hold. The others are small.

1. **A block is lost if its address comes back with an accent written another way.**
   - Input: Ann shares her details with "Everyone". The organizer invites `"jos\u00e9@example.com"`, Ann blocks him, and the invitation is withdrawn. He joins as `"jose\u0301@example.com"`, which looks the same, and is let in.
   - Right answer: an empty card, by rules 5 and 11. The app takes the two for one address: it won't invite the second while the first is invited, and afterwards he can sign in with either.
   - What it did: he got Ann's phone and address. It does the same with the spellings swapped, and with the accent in the domain, as in `hans@müller.example`.
   - A named address fails in the same way. If a helper names `"zo\u00eb@example.com"` and Zoë joins as `"zoe\u0308@example.com"`, organizers aren't offered her place.
   - I did this by `membership/invite`, `account/join` and `places/name_address`. In Chromium, the invitation form refuses an accent before the @, and turns one after it into ASCII. I had no other browser to try.
2. **A tie that was filled in for someone else is proposed as the user's own, if that person is removed meanwhile.**
   - Input: Ann adds Rose in memory. On "Ties" she chooses Rose under "Whose tie is it?", then Pat, then "is Rose's child". An organizer removes Rose, as they would a duplicate. Ann presses "Propose".
   - Right answer: a refusal, or a form that asks again whose tie it is. Ann never chose "Mine", and rule 1 needs her agreement.
   - What it did: it proposed "Pat is your child". Pat confirmed, which made Ann his parent until an organizer removes the tie. The only signs beforehand were that the choice went blank, and "is Rose's" became "is your".
3. **Someone who is asked about a tie while they're still invited is never mailed about it.**
   - Input: the organizer invites Bo. Ann proposes that he's her child. Bo then accepts the invitation.
   - Right answer: one mail. NOTES.md says that whoever can answer a request is mailed, as it's made or when it passes to them later, unless they were mailed about one in the last 24 hours.
   - What it did: it sent none, either time. The request does show on the site.
4. **Two phone numbers, or one with an extension in brackets, become a link to a wrong number.**
   - Input: Ben shares the phone `555-0100 - 555-0199`, `555 0100 555 0199` or `0113 496 0105 (12)`.
   - Right answer: plain text. NOTES.md has a link only for "one plain number, with no extension or note".
   - What it did: it linked the first two to `tel:55501005550199`, and the third to `tel:0113496010512`.

### For the owner to decide
I saw each of these. README.md or NOTES.md allows them, but they could hurt someone.
- **A blocked former partner can get a friend into your circles.** Ann looks after Mia, whose father is Pat. She blocks Pat, and shares her address "Out to first cousins". Pat proposes that his friend Fay is Mia's child, and Fay confirms. Fay then has Ann's address, on Ann's card and on Mia's. Ann isn't asked, and can't remove the tie, though she can block Fay once she notices. Should a helper have to agree to each tie?
- **Inviting an offline relative makes a second person, whom nobody has blocked.** Ben blocks Tom in advance, and Tom's helper names `tom@example.com`. An organizer invites that address, and isn't warned. Once Tom accepts there are two Toms for good, and the new one gets Ben's "Everyone" details. The page says of an offline relative, "A block holds if they get one."
- **A blocked invitee can come back at the same mailbox.** After `mal@example.com` was withdrawn, `mal+2@example.com` was let in unblocked. So was `m@xn--mller-kva.example`, after `m@müller.example`.
- **A helper's screen can say that someone sees a detail that they don't.** This follows from the open question in NOTES.md. Ann shares her own details with "Close family", and Mia's blank ones with "Everyone". Mia's "who sees what" gives her cousin Cy all three, but his card of her is empty. Mia's father also loses her address when he and Ann separate, while that table goes by Mia's circles alone.
- **The download leaves out captions.** John Hale (Sr) and John Hale (Jr) are both "John Hale", so it may not say whose address is whose.
- **A disabled helper strands those they look after.** Their details are hidden, nobody can take over, and even an organizer can't record a death.
- **An organizer can enter a circle alone.** She invited a second account of her own, had it propose that it's the child of Rose, who had no living family, and confirmed that. It then had the address that Ben shares with Rose's descendants.
