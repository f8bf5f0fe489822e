# Family Circle Directory

A reunion address book in which each relative shares their email, phone and address by kinship. Relatives propose parent and partner ties, which the other person confirms. Each then chooses circles, such as "out to first cousins" or "Rose and descendants, with partners", says which details each circle gets, and can block anyone. The app works out a personal directory and a family diagram for everyone. Organizers let people in, and remove mistaken ties. NOTES.md has the rules, and the questions that the brief left open.

## Starting it
It needs Stet, and Node 22.15 or later.

    ADMIN_EMAIL=you@example.com ADMIN_PASSWORD=a-long-password stet run --watch

Open http://127.0.0.1:8081 and sign in with those, as the first organizer. Put your own name in under "Name and password". Others create an account and wait for you to let them in, or you invite them. Until mail is set up, the server prints the codes and links that it would send. It starts without those two settings too, but then nobody can be let in.

Organizers can demote or disable each other. Make a second one early, since nobody can confirm their own proposal, even for a late parent.

Once someone in memory has living family, only that family can propose or confirm a tie for them. That has limits. Their living family can still bring in a friend, and an organizer can still remove ties, on the record, even those that make them family. Until there is any, the keeper and the organizers decide who comes first.

A living relative with no email can be added as an *offline relative*, whose *helper* keeps their details, circles and blocks. Where one of their details is blank, the helper's is shown, marked as in "c/o Ann", but only to readers who get the helper's own too. They can get an account later, if the helper names its address and a different organizer lets it in. That has limits too. A helper can't be replaced, and nobody in memory can be made living. A helper can bring in a friend, as living family can, and a helper and an organizer together could give a place to the wrong person.

A block follows a sign-in address, even if an invitation is withdrawn and the address comes back under another name. Someone who returns at a different address is a new person, whom nobody has blocked. So is someone whose invitation was withdrawn by a release that didn't yet keep addresses.

## What's proved
`stet prove --thorough` proves these of the server. It takes the store and the sign-in library on trust, including who the caller is, and says nothing of a call that panics. These rules are about accounts, and can't tell that two accounts are one person's. An organizer can always make a second one, and tie it to someone in memory who has no living family, so the family has to trust its organizers.
- **Agreement.** No mutation makes a tie unless one account proposed exactly that tie for one of its people, and a different account confirmed it for the other. That uses the request up. Nobody answers for someone else who has an account. A relative who is asked, or is the living family of the one who is, can confirm any tie that's possible while its proposer can still agree for their side, and gets the one that was on their screen.
- **Living family.** No mutation ties anyone to an offline relative, or to someone in memory who has living family, unless one of that family, as it is at the confirmation, proposed the tie or confirms it. Only they can propose for that person. A keeper or an organizer confirms only if there's no living family but the proposer. The walk that finds living family finds exactly those whom NOTES.md describes. A request records whether its proposer is a keeper or an organizer, and keeping that up to date as roles change is only tested.
- **Ancestors.** A new family has nobody who is their own ancestor, and no mutation can make anyone so.
- **Circles.** The directory lists every other living relative, and it and a relative's page put each card beside its owner's name. A card has a detail that was entered exactly when one of its owner's circles includes the reader and shares it, the reader isn't blocked, and the owner isn't disabled. For an offline relative, the helper also mustn't be disabled or have blocked the reader. Only confirmed ties are counted. Adding, changing or removing a circle saves that choice, and leaves what the other circles share as it was.
- **Care of.** Where a reader would get an offline relative's detail and it's blank, they get the helper's exactly when that isn't blank, and the helper is the reader or shares it with them by a circle. It's the helper's as it's saved now, and the reply marks those details and no others. A detail that was entered is never replaced. Nobody who has an account or is in memory has a mark, and the helper's form is sent just what was saved. Drawing the marks, and the count, the search and the download, are only tested.
- **Who sees what.** A circle's preview, the "who sees what" table and the diagram's marks follow those same circles and blocks. The count beside each circle is only tested.
- **Blocks.** Any relative can block or unblock any other, and whoever is blocked then gets an empty card. Nothing takes a block away but its owner's unblocking that person, or that person's invitation being withdrawn. (An offline relative's blocks are lifted by their helper, and go if they die or are removed.) A withdrawn address is kept for them for good, and a new account that's recorded under it gets an empty card too. That it's the address they were invited at, and that the block then stays with the new account, is only tested.
- **Privacy.** Whatever someone does to their details, circles and blocks, if your cards of them and of those they look after stay the same, with the same care-of marks, then so does every query's reply to you, and every refusal. That covers the 15 queries that are listed in src/privacy.stet, except that three of them show a helper the choices of those they look after, and of nobody else. It leaves out the organizers' list of accounts, the replies to mutations, and timing.
- **Adoption.** Changing any ties between birth and adoption changes nobody's card of anyone.
- **Separation.** A partner can record one alone, and it changes only that tie. No other account can, by any mutation, but an offline partner's helper, unless both partners are in memory. Everyone but those two, such as a child of either, then gets exactly the cards that they got before. The two keep every detail that they had by descent. For a care-of detail, that has to be by descent in the helper's circles too.
- **Taking a place.** No mutation gives an account an offline relative's place unless their helper has named an address and a different organizer lets it in. The account has to be waiting, and neither it nor the helper can be disabled. It then has that person's name, caption, ties, removal records, details and blocks of other accounts, with no circles and no requests for its ties. No other block is saved for it, so none of the helper's is copied. Whoever had blocked that relative, or a withdrawn invitation at that address, gives it an empty card. That a rightful organizer is never refused is only tested.
- **Helpers and deaths.** A helper is never replaced, and nobody in memory is made living. Only the helper names an offline relative's address or records their death. That leaves ties and requests as they were, and erases their details, circles, blocks and named address.
- **Who changes what.** Only you can change your name, details, circles and blocks, and only their helper an offline relative's, apart from what goes as they're removed or get an account. Only an organizer lets someone in, disables them or removes a tie, and a parent's tie is never turned into another. Each removal adds a record of that tie and the reason, in that organizer's name, and no record is ever changed.

## What's checked as it runs
Each change is refused unless every tie joins two different people who are in the family, unless each new account is recorded under the address that it signs in with, and unless whoever takes a place signs in with the address that was named. The proofs are about this release's changes, so the first of those is also checked on all the saved rows when a new release starts, and so is the rule that nobody is their own ancestor. That check looks at each new tie, or at every tie at a start, and is proved to tell exactly whether a tie is part of a loop.

## What's only tested
`stet test --thorough --scripts` covers the rest:
- That the proofs' definitions mean what a family would expect, against answers worked out by hand and against a separate plain model. The model has six accounts, and three people who start in memory or offline. Those who are offline may die or get accounts. After each generated step it compares the kind of refusal, and after each accepted one every account's cards, care-of marks, ties, requests and mail.
- That the other sensible requests are accepted, that each refusal says why, who sees a request and whom it says it's waiting for, that living family gain nothing else, and that a disabled or demoted account's requests are withdrawn.
- That blocks follow an address through generated histories of invitations and withdrawals, and each way of getting an account.
- That no reply gives away a block that was carried over, an adoption, a former partnership, why a tie was removed, someone else's request, a sign-in address, an address that a helper has named, a helper's detail to someone outside her circles, or who is waiting. Also that someone who is waiting learns nothing of the family, and that no mutation's reply gives away a hidden detail, a circle or a block. Each is tried on one small family, and timing and mail aren't compared. Whoever has an address's password, or a code that was mailed to it, can tell that it has an account.
- Races, screens that are out of date, lost replies, crashes, the mail, a family of 600, and that no call is slow with a line of 1,024 ancestors, in memory or offline, even if they're care of a helper who has a thousand circles.
- Everything on the page, including that it draws what the server sent, the names of relations, the diagram and the download. A few of those tests need Chromium.

## Reading the code
- src/kinship_terms.stet and src/audience.stet say who is in a circle. src/audience_laws.stet has the laws of adoption and separation, src/loop_laws.stet shows why no change makes a loop, and src/privacy.stet that no query leaks.
- src/living_family.stet says who is the living family of someone in memory or offline, and src/notices.stet who is mailed about a request. src/places.stet is how an offline relative gets an account.
- src/state.stet has what's saved and the rules for changing it, with src/rules.stet. src/access.stet says who may see what.
- src/routes.stet lists the files that export queries and mutations. The page starts in site/src/app.stet, and share/ has what both use.

Of Stet's parts for pages, the diagram leaves extra/tree_view, since a child has more than one parent. The directory leaves extra/data_table, since it's a set of address cards and not a table.

## Putting it online
For a hosting service, run `stet release --verify --target x86_64-linux-gnu` and then `stet deploy docker`, which adds a Dockerfile and out/backup. Ship everything in out/, and give it these settings. `stet doc DEPLOY BACKUPS` has the rest. Back up before an upgrade, since an earlier release may refuse what a later one has saved.
- HOST=0.0.0.0 serves other machines, and PORT is 8080 by default. HOSTS lists the names that people call it by, separated by commas, such as notes.example.com or a router's nas.lan or nas.fritz.box. The server refuses any other, apart from an address or a local name such as localhost.
- STET_BEHIND_PROXY=https says that a proxy in front of it handles TLS. With no proxy, as on a local network, set it to `none`. Passwords and cookies then travel unencrypted.
- DATA is the folder that it saves in, which has to be on a disk that lasts. After the first start, set DATA_THERE=1, so that it won't start empty if that disk is missing. Back it up with `out/backup --from FOLDER --to NEW_FOLDER`, and never with cp.
- ADMIN_EMAIL and ADMIN_PASSWORD add an organizer. Use an address that's yours, since its mail can reset the password, and that has no account yet, since an existing one isn't promoted. If no organizer can sign in, a new address adds another.
- SMTP is the mail relay's HOST:PORT, and SMTP_LOGIN is user:password@HOST if it needs a login. MAIL_FROM is the sender's address, and SITE_URL is where a mail's links lead.
