# Reviews

## 2027-01-09, of bfcefcd

I read the server and the page, and ran the built program by its calls and in Chromium. I tried namesakes in the pickers, odd text, eleven pairs of spellings of an address, joining at an invited address, two organizers demoting each other at once, lost and late replies, a repeated call, random clicks, and a kill during writes. I also built a family of 400 accounts and 200 offline relatives, in which the five queries that I timed took 11 ms or less. I saw no panic and no lost data.

### Bugs, worst first
The first is rare, but breaks a rule that must always hold. The others are small.

1. **A block is lost if its address comes back with an accent written another way.**
   - Input: Ann shares her details with "Everyone". The organizer invites `"jos\u00e9@example.com"`, Ann blocks him, and the invitation is withdrawn. He joins as `"jose\u0301@example.com"`, which looks the same, and is let in.
   - Right answer: an empty card, by rules 5 and 11. The app takes the two for one address: it won't invite the second while the first is invited, and afterwards he can sign in with either.
   - What it did: he got Ann's phone and address. It does the same with the spellings swapped, and with the accent in the domain, as in `hans@müller.example`.
   - A named address fails in the same way. If a helper names `"zo\u00eb@example.com"` and Zoë joins as `"zoe\u0308@example.com"`, organizers aren't offered her place.
   - I did this by `membership/invite`, `account/join` and `places/name_address`. In Chromium, the invitation form refuses an accent before the @, and turns one after it into ASCII. I had no other browser to try.
2. **A tie that was filled in for someone else is proposed as the user's own, if that person is removed meanwhile.**
   - Input: Ann adds Rose in memory. On "Ties" she chooses Rose under "Whose tie is it?", then Pat, then "is Rose's child". An organizer removes Rose, as they would a duplicate. Ann presses "Propose".
   - Right answer: a refusal, or a form that asks again whose tie it is. Ann never chose "Mine", and rule 1 needs her agreement.
   - What it did: it proposed "Pat is your child". Pat confirmed, which made Ann his parent until an organizer removes the tie. The only signs beforehand were that the choice went blank, and "is Rose's" became "is your".
3. **Someone who is asked about a tie while they're still invited is never mailed about it.**
   - Input: the organizer invites Bo. Ann proposes that he's her child. Bo then accepts the invitation.
   - Right answer: one mail. NOTES.md says that whoever can answer a request is mailed, as it's made or when it passes to them later, unless they were mailed about one in the last 24 hours.
   - What it did: it sent none, either time. The request does show on the site.
4. **Two phone numbers, or one with an extension in brackets, become a link to a wrong number.**
   - Input: Ben shares the phone `555-0100 - 555-0199`, `555 0100 555 0199` or `0113 496 0105 (12)`.
   - Right answer: plain text. NOTES.md has a link only for "one plain number, with no extension or note".
   - What it did: it linked the first two to `tel:55501005550199`, and the third to `tel:0113496010512`.

### For the owner to decide
I saw each of these. README.md or NOTES.md allows them, but they could hurt someone.
- **A blocked former partner can get a friend into your circles.** Ann looks after Mia, whose father is Pat. She blocks Pat, and shares her address "Out to first cousins". Pat proposes that his friend Fay is Mia's child, and Fay confirms. Fay then has Ann's address, on Ann's card and on Mia's. Ann isn't asked, and can't remove the tie, though she can block Fay once she notices. Should a helper have to agree to each tie?
- **Inviting an offline relative makes a second person, whom nobody has blocked.** Ben blocks Tom in advance, and Tom's helper names `tom@example.com`. An organizer invites that address, and isn't warned. Once Tom accepts there are two Toms for good, and the new one gets Ben's "Everyone" details. The page says of an offline relative, "A block holds if they get one."
- **A blocked invitee can come back at the same mailbox.** After `mal@example.com` was withdrawn, `mal+2@example.com` was let in unblocked. So was `m@xn--mller-kva.example`, after `m@müller.example`.
- **A helper's screen can say that someone sees a detail that they don't.** This follows from the open question in NOTES.md. Ann shares her own details with "Close family", and Mia's blank ones with "Everyone". Mia's "who sees what" gives her cousin Cy all three, but his card of her is empty. Mia's father also loses her address when he and Ann separate, while that table goes by Mia's circles alone.
- **The download leaves out captions.** John Hale (Sr) and John Hale (Jr) are both "John Hale", so it may not say whose address is whose.
- **A disabled helper strands those they look after.** Their details are hidden, nobody can take over, and even an organizer can't record a death.
- **An organizer can enter a circle alone.** She invited a second account of her own, had it propose that it's the child of Rose, who had no living family, and confirmed that. It then had the address that Ben shares with Rose's descendants.

## 2027-01-09, of 569c909

The code is as it was for the review above, so its bugs are still open. I read the server and the page, and tried what that review didn't, on the built program:
- **In Chromium:** the diagram of families whose generations cross, the pickers by keyboard, double clicks, Back with a form or a dialog open, two edits of one card, signing out in another tab, a change while the server is down, screens left open as ties, blocks and accounts change, printing, and formulas in the download.
- **By its calls:** upgrading the data of two earlier releases (611981c and 3935fdf), a data file cut short, two servers on one folder, restarts with each kind of ADMIN_EMAIL, used and replaced links, races between taking a place and recording a death, and a mail relay that refused some addresses, or was down when the server was killed.

I saw no panic, lost data or lost mail, and no detail that left its circles. I didn't try `stet release` or a backup.

### Bugs, worst first
Neither changes who gets a detail.

1. **The diagram shows a wrong parent, or hides a tie, when a parent is two rows above their child.**
   - Input: Rose and Art are partners, and the parents of Beth, Carl and Dora. Kim is Beth's child, and the adopted child of Rose and Art. Dora opens the diagram.
   - Right answer: lines to Kim from Beth, and from Rose and Art. Carl has no tie to Kim, and SPEC.md has adoptive ties count the same as birth ties.
   - What it did: the line from Rose and Art goes into the top of Carl's box, and comes out of its side to Kim. So Kim appears to be the child of Beth and her brother Carl.
   - With just Rose, Beth and Kim, Rose's adoption of Kim can't be seen at all. Its line lies exactly along the other two, and behind Beth's box.
   - It needs no adoption. Gran is the parent of Abe and Bob, Abe of Cat, and Hal of Ida and Jon. Cat and Jon are partners, with a child Lou, and so are Bob and Ida, with a child Kay. In the diagram around Abe, Bob's line to Kay runs into the top of Ida's box, so he appears to be his partner's parent.
2. **A relative who isn't an organizer can change whom a removal's record seems to be about.**
   - Input: Ann adds John Hale (Sr) and John Hale (Jr) in memory, and is confirmed as Sr's child. An organizer removes that tie, with the reason "Wrong John". Ann then changes Sr's caption to "Jr", and later removes him.
   - Right answer: the record goes on reading "John Hale (Sr) is Ann's parent". By rule 8 it's recorded for good, and README.md says that no record is ever changed.
   - What it did: the organizer's "Removed ties" read "John Hale (Jr) is Ann's parent", a tie that never existed. Once he was removed it read "John Hale is Ann's parent", which doesn't say which John.

### For the owner to decide
I saw each of these. No rule forbids them, but they could hurt someone.
- **Enter can share a circle before its details are chosen.** In "Add a circle", under "Whose descendants?", typing `Ros` and Enter picks Rose and leaves the dialog open. Typing `Rose` and Enter, with the list open just the same, shares all three details at once, and Rose's grandchild had Ann's address. The boxes for choosing fewer come after that field.
- **Nobody can be tied to a relative who dies with an account.** Rose confirms Ann as her child, dies, and is disabled. Her son Ben then proposes his tie. It says "Waiting for Rose" for good, and neither Ann nor an organizer can confirm it or put Rose in memory. So Ben is outside his sister's "Close family", and Rose stays in the directory as living.
- **A helper can end everyone's blocks of an offline relative who has no ties.** Pat blocks Mia in advance. Ann removes Mia, adds her again, and names the same sign-in address. Mia is let in to that place, and gets Pat's "Everyone" details. A withdrawn invitation's blocks follow its address, but a named address's don't.
- **Removing an offline relative doesn't say what's lost.** An organizer is asked only "Remove Mia?", though that erases the details, circles and blocks that her helper entered. Recording a death warns of the same loss.
- **Someone who is waiting can't be blocked in time.** Ann's block of Pat was refused while he waited, and he had her "Everyone" address as soon as he was let in.
