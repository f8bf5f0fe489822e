# Family Circle Directory

This is an address book for a family reunion, in which each relative decides who gets their email, phone and address. Relatives propose parent and partner *ties*, which the other person confirms. Each then chooses *circles*, such as "out to first cousins" or "Rose and descendants, with partners", says which details each circle gets, and can block anyone. The app works out who is in each circle, and gives everyone their own directory and a family diagram.

## Trying it
It needs Stet, and Node 22.15 or later. In this example Ann shares her address with her son Ben. Start the server from this folder:

    ADMIN_EMAIL=ann@example.com ADMIN_PASSWORD=a-long-password stet run --watch

1. Open http://127.0.0.1:8081, and sign in as `ann@example.com` with `a-long-password`. Ann is the first organizer. Open the menu at the top right, choose "Name and password", change the name to `Ann`, and press "Save name".
2. Open the same address in a private window, which is Ben's. Press "Create an account", enter `ben@example.com`, `Ben` and `another-long-password`, and press "Join". Until mail is set up, the server prints each mail, so copy the code from its output into "Code", and press "Join" again.
3. As Ann, go to "Organize", and press "Let in" beside Ben.
4. As Ann, go to "Ties". Under "Propose a tie", choose `Ben` and "child", and press "Propose".
5. As Ben, go to "Ties", and press "Confirm" beside "Ann is your parent".
6. As Ann, go to "Sharing". Enter `1 Elm Row` as your address, and press "Save details". Then press "Add a circle", choose "Close family", and press "Share with this circle".
7. As Ben, go to "Directory". Ann is under "Close family", with the address `1 Elm Row`.

The server saves everything in the folder data/. For a real family, make a second organizer early, since nobody can confirm their own proposal, even for a late parent.

## Who is who
- **A relative** has joined with a mailed code and been let in, or has been invited. They see everyone's name and caption, and who is whose parent or partner. They keep their own details, circles and blocks, and share nothing until they add a circle.
- **An organizer** is a relative who also lets people in, invites them, disables accounts and removes mistaken ties. Organizers can promote others, and demote or disable each other. They see the address that each person signs in with.
- **Someone in memory** has died, and connects the family. The relative who added them is their *keeper*.
- **An offline relative** is living but has no account, such as a young child. The relative who added them is their *helper*, and keeps their details, circles and blocks. Where one of those details is blank, the helper's can be shown *care of* the helper. The helper can also name the address that they'll sign in with, so that an account can later *take their place*.
- **The keeper or helper and the organizers** *speak for* someone who has no account. They can rename or remove that person, see their ties' kinds and removals, and see, decline and withdraw their requests. They propose and confirm that person's ties while there's no living family. Only the helper renames an offline relative.
- **The living family** of someone who has no account are the accounts that confirmed ties reach from them, directly or through others who have none. They include the helper of each offline relative so reached, and an offline relative's own. A former partnership doesn't count, and a disabled account does. They propose and confirm that person's ties, and see, decline and withdraw their requests. They gain nothing else.

NOTES.md has the rest of the rules.

## What's proved
`stet prove --thorough` proves the rules below. A *card* is the email, phone and address that one reader gets of one relative. The rules share these limits:
- They're about what the server saves and sends. What the page draws, counts, searches and downloads is only tested.
- They take the store and the sign-in library on trust, including who the caller is and whether they're an organizer. They say nothing of a call that panics.
- Unless a rule says that someone can do a thing, it's only tested that they aren't wrongly refused.
- They can't tell that two accounts are one person's. An organizer can always make a second one, and tie it to someone in memory who has no living family, so the family has to trust its organizers.
- "The same address" means one with the same key, from src/address.stet. It's only tested that two addresses have the same key just when sign-in takes them for one.

The rules:
- **Agreement.** A tie is made only if one account proposed exactly that tie for one of its people, and a different account confirmed it for the other. That uses the request up. Nobody answers for someone else who has an account. Whoever is asked, or their living family, can confirm any tie that's possible, as long as its proposer can still agree for the other side. They get the tie that was on their screen.
- **Living family.** If someone in memory or offline has living family, only that family can propose for them. Each new tie of theirs is proposed or confirmed by someone who is in that family at the confirmation. A keeper or an organizer confirms only if there's no living family but the proposer. It's only tested that an organizer's open requests for others stop counting when they're demoted or disabled.
- **Ancestors.** A new family has nobody who is their own ancestor, and no change can make anyone so.
- **Circles.** The directory lists every other living relative. There and on a relative's page, each card is beside its owner's name. You get someone's detail exactly when one of their circles includes you and shares it, they haven't blocked you, and they aren't disabled. For an offline relative, the helper also mustn't be disabled or have blocked you. Only confirmed ties count. Adding, changing or removing a circle saves that choice, and leaves the other circles as they were. It's only tested that details are saved as they're typed, and stay so when a circle changes.
- **Care of.** If you would get an offline relative's detail but it's blank, you get the helper's current one, provided that the helper has one and shares it with you, or is you. Those details are marked, and no others. The helper's detail is never shown in place of one that's saved for the relative. The helper's form gets just what's saved, so a blank is still blank there.
- **Who sees what.** A circle's preview, the "who sees what" table and the diagram's marks follow those same circles and blocks. They don't look at whether a detail is blank, so an offline relative's table can list a reader who gets no care-of detail. The count beside each circle, and who is in the diagram, are only tested.
- **Blocks.** Any relative can block or unblock any other, and whoever is blocked gets an empty card. A block lasts until its owner lifts it, or the blocked person is removed or has their invitation withdrawn. An offline relative's own blocks are lifted by their helper, and go if they die or are removed. A withdrawn invitation's address is kept for good, and a new account at the same address starts out blocked. It's only tested that the right address is kept, that the new account stays blocked, and that an address that an earlier release kept is recognized in another spelling.
- **Privacy.** No query tells you more of someone else's details, circles and blocks than your cards of them and of those they look after. Whatever they change, if those cards and their care-of marks stay the same, then so does every query's reply to you, even a refusal. A helper does see the choices of those they look after. This covers the 15 queries in src/privacy.stet, which are all but the organizers' list of accounts. It leaves out replies to changes, and timing. Other secrets, such as an adoption, are only tested.
- **Adoption.** Changing any ties between birth and adoption changes nobody's card of anyone.
- **Separation.** Either partner can record one alone, and it changes only that tie. Nobody else can but an offline partner's helper, unless both partners are in memory. Everyone but those two, such as a child of either, then gets exactly the cards that they got before. The two keep every detail that they had by descent. To keep a care-of detail, they need it by descent from both the relative's circles and the helper's.
- **Taking a place.** An account takes an offline relative's place only if their helper has named an address, and a different organizer lets it in. The account has to be waiting, and neither it nor the helper can be disabled. It gets that person's name, caption, ties, removal records, details and blocks of other accounts. It gets no circles, no open requests, and none of the helper's blocks. Whoever had blocked that relative, or a withdrawn invitation at the same address, gives it an empty card.
- **Helpers and deaths.** A helper is never replaced, and nobody in memory is made living. Only the helper names an offline relative's sign-in address or records their death. A death leaves ties and requests as they were, and erases their details, circles, blocks and named address.
- **Who changes what.** Only you can change your name, details, circles and blocks. Only their helper can change an offline relative's, apart from what goes as they're removed or get an account. Only an organizer lets someone in, disables them or removes a tie. A parent's tie is never turned into another kind. Each removal adds a record of the tie, the reason and the organizer, and no saved record is ever changed. The page shows a record with today's captions, and the organizer's name as it is today.

## What's checked as it runs
Each change is refused unless every tie joins two different people who are in the family, unless each new account is recorded under the address that it signs in with, and unless whoever takes a place signs in with the address that was named. The proofs are about this release's changes, so the first of those is also checked on all the saved rows when a new release starts, and so is the rule that nobody is their own ancestor. That check looks at each new tie, or at every tie at a start, and is proved to tell exactly whether a tie is part of a loop. A change is also refused if it invites someone new at an address that's named for an offline relative.

## What's only tested
`stet test --thorough --scripts` covers the rest.
- The proofs' definitions are compared with answers that were worked out by hand, and with a separate plain model. The model has six accounts, and three people who start in memory or offline. Those who are offline may die or get accounts. After each generated step it compares the kind of refusal, and after each accepted one every account's cards, care-of marks, ties, requests and mail.
- Scenes check that the other sensible requests are accepted, that each refusal says why, who sees a request, and whom it says it's waiting for. They also check that living family gain nothing else, and that a disabled or demoted account's requests are withdrawn.
- Blocks are followed through generated histories of invitations and withdrawals, and each way of getting an account. Blocks and named addresses are compared with the sign-in library on generated pairs of spellings, and on each character's other cases and normal forms.
- Each secret is tried on one small family, to see that no reply gives it away. The secrets are a block that was carried over, an adoption, a former partnership, why a tie was removed, someone else's request, a sign-in address, an address that a helper has named, a helper's detail outside her circles, and who is waiting. The same tests check that someone who is waiting learns nothing of the family, and that no mutation's reply gives away a hidden detail, a circle or a block. They don't compare timing or mail. Whoever has an address's password, or a code that was mailed to it, can tell that it has an account.
- Other tests cover races, screens that are out of date, lost replies, crashes, the mail and a family of 600. They check that no call is slow with a line of 1,024 ancestors, in memory or offline, even if those are care of a helper who has a thousand circles.
- Everything on the page is only tested, including that it draws what the server sent, the names of relations, the diagram and the download. A few of those tests need Chromium.
- Each key is pressed on each control of the circle dialog, to see that only its button adds a circle. Generated removals and reloads check that a tie is proposed for whoever was last chosen. Generated families of ten check that each line of the diagram can be followed, clears other people's boxes and hangs from the right couple.

## Known limits
These are bugs:
- A removal's record shows today's captions, and the organizer's name as it is today. So changing a caption can make it seem to be about a namesake.
- Someone who is asked about a tie while they're invited is never mailed about it.
- Two phone numbers, as in `555-0100 - 555-0199`, or an extension in brackets, can become one wrong link.
- After a reload or Back puts a choice back in "Whose tie is it?", the first pick of "Mine" is undone. A second one works.

A circle can be reached in ways that its owner may not expect:
- Living family and helpers can tie in a friend. Even a former partner whom you've blocked can do that, through an offline child, and the helper isn't asked.
- The family has to trust its organizers. One can tie a second account of their own to someone in memory who has no living family, or remove the ties that make others family. With a helper, one can give a place to the wrong person.
- Nobody can block someone who is waiting, and they get every "Everyone" circle's details as soon as they're let in.
- A block follows a sign-in address, so someone who returns at another is a new person. That includes `mal+2@` for `mal@`, and the `xn--` spelling of an accented domain.
- The earliest releases kept no address of a withdrawn invitation, so its blocks are lost. Some later ones kept too little to tell a few look-alikes apart, such as İ and a dotted i, so such a block passes to either.
- A block of an offline relative holds only if they take their place. It doesn't cover them if they come in by plain "Let in", by ADMIN_EMAIL, or by an invitation to an address that wasn't named. A helper can also end such blocks, by removing someone who has no ties and adding them again.

Some things can't be done, or aren't said:
- A helper can't be replaced. While one is disabled, the details of those they look after are hidden, and nobody can record their deaths.
- A relative who dies with an account can't be put in memory. They stay in the directory, and nobody can confirm a new tie to them. Nobody in memory can be made living.
- An offline relative's "who sees what" goes by their own circles, so it can list someone who doesn't get a care-of detail. A parent can lose such a detail by separating from the helper, and the table doesn't show that.
- Removing an offline relative doesn't warn that their details, circles, blocks and named address are erased.
- The download leaves out captions, so namesakes look alike there.

## Reading the code
- src/kinship_terms.stet and src/audience.stet say who is in a circle. src/audience_laws.stet has the laws of adoption and separation, src/loop_laws.stet shows why no change makes a loop, and src/privacy.stet that no query leaks.
- src/living_family.stet says who is the living family of someone in memory or offline, and src/notices.stet who is mailed about a request. src/places.stet is how an offline relative gets an account.
- src/state.stet has what's saved, and src/lasting_blocks.stet how a block follows an address. src/rules.stet runs the rules that every change has to pass, which are in src/rules/ by subject.
- src/access.stet says who may act. src/card_terms.stet defines the card that a reader gets, and src/card_access.stet works it out.
- src/upgrades.stet brings old data up to date as the server starts.
- src/routes.stet lists the files that export queries and mutations. The page starts in site/src/app.stet, and share/ has what both use.
- site/src/tree_layout.stet places the diagram's people, and site/src/tree_lines.stet draws the lines between them.
- src/test_helpers.tests has the steps that the tests' scenes are made of. src/readme.tests plays the example above with them.

Of Stet's parts for pages, the diagram leaves extra/tree_view, since a child has more than one parent. The directory leaves extra/data_table, since it's a set of address cards and not a table.

## Putting it online
For a hosting service, run `stet release --verify --target x86_64-linux-gnu` and then `stet deploy docker`, which adds a Dockerfile and out/backup. Ship everything in out/, and give it these settings. `stet doc DEPLOY BACKUPS` has the rest. Back up before an upgrade, since an earlier release may refuse what a later one has saved.
- HOST=0.0.0.0 serves other machines, and PORT is 8080 by default. HOSTS lists the names that people call it by, separated by commas, such as notes.example.com or a router's nas.lan or nas.fritz.box. The server refuses any other, apart from an address or a local name such as localhost.
- STET_BEHIND_PROXY=https says that a proxy in front of it handles TLS. With no proxy, as on a local network, set it to `none`. Passwords and cookies then travel unencrypted.
- DATA is the folder that it saves in, which has to be on a disk that lasts. After the first start, set DATA_THERE=1, so that it won't start empty if that disk is missing. Back it up with `out/backup --from FOLDER --to NEW_FOLDER`, and never with cp.
- ADMIN_EMAIL and ADMIN_PASSWORD add an organizer. It starts without them too, but nobody can be let in until there is one. Use an address that's yours, since its mail can reset the password, and that has no account yet, since an existing one isn't promoted. If no organizer can sign in, a new address adds another.
- SMTP is the mail relay's HOST:PORT, and SMTP_LOGIN is user:password@HOST if it needs a login. MAIL_FROM is the sender's address, and SITE_URL is where a mail's links lead.
