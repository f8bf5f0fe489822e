# Family Circle Directory

A reunion address book in which each relative shares their email, phone and address by kinship. Relatives propose parent and partner ties, which the other person confirms. Each then chooses circles, such as "out to first cousins" or "Rose and descendants, with partners", says which details each circle gets, and can block anyone. The app works out a personal directory and a family diagram for everyone. Organizers let people in, and remove mistaken ties. NOTES.md has the rules, and the questions that the brief left open.

## Starting it
It needs Stet, and Node 22.15 or later.

    ADMIN_EMAIL=you@example.com ADMIN_PASSWORD=a-long-password stet run --watch

Open http://127.0.0.1:8081 and sign in with those, as the first organizer. Put your own name in under "Name and password". Others create an account and wait for you to let them in, or you invite them. Until mail is set up, the server prints the codes and links that it would send. It starts without those two settings too, but then nobody can be let in.

Organizers can demote or disable each other. Make a second one early, since nobody can confirm their own proposal, even for a late parent.

Once someone in memory has living family, only that family can propose or confirm a tie for them. That has limits. Their living family can still bring in a friend, and an organizer can still remove ties, on the record, even those that make them family. Until there is any, the keeper and the organizers decide who comes first.

A living relative with no email can be added as an *offline relative*, whose *helper* keeps their details, circles and blocks. Where one of their details is blank, the helper's is shown, marked as in "c/o Ann", but only to readers who get the helper's own too. They can get an account later, if the helper names its address and a different organizer lets it in. That has limits too. A helper can't be replaced, and nobody in memory can be made living. A helper can bring in a friend, as living family can, and a helper and an organizer together could give a place to the wrong person.

A block of an offline relative holds if they're let in as that relative, and so an address that's named for one can't be invited. It doesn't cover someone who comes in as a separate person: by plain "Let in", by an invitation to an address that wasn't named at the time, or by ADMIN_EMAIL.

A block follows a sign-in address, even if an invitation is withdrawn and the address comes back under another name. Someone who returns at a different address is a new person, whom nobody has blocked. So is someone whose invitation was withdrawn by a release that didn't yet keep addresses.

## What's proved
`stet prove --thorough` proves the rules below. A *card* is the email, phone and address that one reader gets of one relative. The rules share these limits:
- They're about what the server saves and sends. What the page draws, counts, searches and downloads is only tested.
- They take the store and the sign-in library on trust, including who the caller is and whether they're an organizer. They say nothing of a call that panics.
- Unless a rule says that someone can do a thing, it's only tested that they aren't wrongly refused.
- They can't tell that two accounts are one person's. An organizer can always make a second one, and tie it to someone in memory who has no living family, so the family has to trust its organizers.
- "The same address" means one with the same key, from src/address.stet. It's only tested that two addresses have the same key just when sign-in takes them for one.

The rules:
- **Agreement.** A tie is made only if one account proposed exactly that tie for one of its people, and a different account confirmed it for the other. That uses the request up. Nobody answers for someone else who has an account. Whoever is asked, or their living family, can confirm any tie that's possible, as long as its proposer can still agree for the other side. They get the tie that was on their screen.
- **Living family.** If someone in memory or offline has living family, as NOTES.md defines it, only that family can propose for them. Each new tie of theirs is proposed or confirmed by someone who is in that family at the confirmation. A keeper or an organizer confirms only if there's no living family but the proposer. It's only tested that an organizer's open requests for others stop counting when they're demoted or disabled.
- **Ancestors.** A new family has nobody who is their own ancestor, and no change can make anyone so.
- **Circles.** The directory lists every other living relative. There and on a relative's page, each card is beside its owner's name. You get someone's detail exactly when one of their circles includes you and shares it, they haven't blocked you, and they aren't disabled. For an offline relative, the helper also mustn't be disabled or have blocked you. Only confirmed ties count. Adding, changing or removing a circle saves that choice, and leaves the other circles as they were. It's only tested that details are saved as they're typed, and stay so when a circle changes.
- **Care of.** If you would get an offline relative's detail but it's blank, you get the helper's current one, provided that the helper has one and shares it with you, or is you. Those details are marked, and no others. The helper's detail is never shown in place of one that's saved for the relative. The helper's form gets just what's saved, so a blank is still blank there.
- **Who sees what.** A circle's preview, the "who sees what" table and the diagram's marks follow those same circles and blocks. They don't look at whether a detail is blank, so an offline relative's table can list a reader who gets no care-of detail. The count beside each circle, and who is in the diagram, are only tested.
- **Blocks.** Any relative can block or unblock any other, and whoever is blocked gets an empty card. A block lasts until its owner lifts it, or the blocked person is removed or has their invitation withdrawn. An offline relative's own blocks are lifted by their helper, and go if they die or are removed. A withdrawn invitation's address is kept for good, and a new account at the same address starts out blocked. It's only tested that the right address is kept, that the new account stays blocked, and that an address that an earlier release kept is recognized in another spelling.
- **Privacy.** No query tells you more of someone else's details, circles and blocks than your cards of them and of those they look after. Whatever they change, if those cards and their care-of marks stay the same, then so does every query's reply to you, even a refusal. A helper does see the choices of those they look after. This covers the 15 queries in src/privacy.stet, which are all but the organizers' list of accounts. It leaves out replies to changes, and timing. Other secrets, such as an adoption, are only tested.
- **Adoption.** Changing any ties between birth and adoption changes nobody's card of anyone.
- **Separation.** Either partner can record one alone, and it changes only that tie. Nobody else can but an offline partner's helper, unless both partners are in memory. Everyone but those two, such as a child of either, then gets exactly the cards that they got before. The two keep every detail that they had by descent. To keep a care-of detail, they need it by descent from both the relative's circles and the helper's.
- **Taking a place.** An account takes an offline relative's place only if their helper has named an address, and a different organizer lets it in. The account has to be waiting, and neither it nor the helper can be disabled. It gets that person's name, caption, ties, removal records, details and blocks of other accounts. It gets no circles, no open requests, and none of the helper's blocks. Whoever had blocked that relative, or a withdrawn invitation at the same address, gives it an empty card.
- **Helpers and deaths.** A helper is never replaced, and nobody in memory is made living. Only the helper names an offline relative's sign-in address or records their death. A death leaves ties and requests as they were, and erases their details, circles, blocks and named address.
- **Who changes what.** Only you can change your name, details, circles and blocks. Only their helper can change an offline relative's, apart from what goes as they're removed or get an account. Only an organizer lets someone in, disables them or removes a tie. A parent's tie is never turned into another kind. Each removal adds a record of the tie, the reason and the organizer, and no record is ever changed.

## What's checked as it runs
Each change is refused unless every tie joins two different people who are in the family, unless each new account is recorded under the address that it signs in with, and unless whoever takes a place signs in with the address that was named. The proofs are about this release's changes, so the first of those is also checked on all the saved rows when a new release starts, and so is the rule that nobody is their own ancestor. That check looks at each new tie, or at every tie at a start, and is proved to tell exactly whether a tie is part of a loop. A change is also refused if it invites someone new at an address that's named for an offline relative.

## What's only tested
`stet test --thorough --scripts` covers the rest:
- That the proofs' definitions mean what a family would expect, against answers worked out by hand and against a separate plain model. The model has six accounts, and three people who start in memory or offline. Those who are offline may die or get accounts. After each generated step it compares the kind of refusal, and after each accepted one every account's cards, care-of marks, ties, requests and mail.
- That the other sensible requests are accepted, that each refusal says why, who sees a request and whom it says it's waiting for, that living family gain nothing else, and that a disabled or demoted account's requests are withdrawn.
- That blocks follow an address through generated histories of invitations and withdrawals, and each way of getting an account. Also that blocks and named addresses agree with the sign-in library on generated pairs of spellings, and on each character's other cases and normal forms.
- That no reply gives away a block that was carried over, an adoption, a former partnership, why a tie was removed, someone else's request, a sign-in address, an address that a helper has named, a helper's detail to someone outside her circles, or who is waiting. Also that someone who is waiting learns nothing of the family, and that no mutation's reply gives away a hidden detail, a circle or a block. Each is tried on one small family, and timing and mail aren't compared. Whoever has an address's password, or a code that was mailed to it, can tell that it has an account.
- Races, screens that are out of date, lost replies, crashes, the mail, a family of 600, and that no call is slow with a line of 1,024 ancestors, in memory or offline, even if they're care of a helper who has a thousand circles.
- Everything on the page, including that it draws what the server sent, the names of relations, the diagram and the download. A few of those tests need Chromium.
- That only its button adds a circle, whichever control a key is pressed on. That a tie is proposed for whoever was last chosen, through generated removals and reloads. That each line of the diagram can be followed, clears other people's boxes and hangs from the right couple, in generated families of ten.

## Reading the code
- src/kinship_terms.stet and src/audience.stet say who is in a circle. src/audience_laws.stet has the laws of adoption and separation, src/loop_laws.stet shows why no change makes a loop, and src/privacy.stet that no query leaks.
- src/living_family.stet says who is the living family of someone in memory or offline, and src/notices.stet who is mailed about a request. src/places.stet is how an offline relative gets an account.
- src/state.stet has what's saved and the rules for changing it, with src/rules.stet. src/access.stet says who may see what.
- src/routes.stet lists the files that export queries and mutations. The page starts in site/src/app.stet, and share/ has what both use.
- site/src/tree_layout.stet places the diagram's people, and site/src/tree_lines.stet draws the lines between them.

Of Stet's parts for pages, the diagram leaves extra/tree_view, since a child has more than one parent. The directory leaves extra/data_table, since it's a set of address cards and not a table.

## Putting it online
For a hosting service, run `stet release --verify --target x86_64-linux-gnu` and then `stet deploy docker`, which adds a Dockerfile and out/backup. Ship everything in out/, and give it these settings. `stet doc DEPLOY BACKUPS` has the rest. Back up before an upgrade, since an earlier release may refuse what a later one has saved.
- HOST=0.0.0.0 serves other machines, and PORT is 8080 by default. HOSTS lists the names that people call it by, separated by commas, such as notes.example.com or a router's nas.lan or nas.fritz.box. The server refuses any other, apart from an address or a local name such as localhost.
- STET_BEHIND_PROXY=https says that a proxy in front of it handles TLS. With no proxy, as on a local network, set it to `none`. Passwords and cookies then travel unencrypted.
- DATA is the folder that it saves in, which has to be on a disk that lasts. After the first start, set DATA_THERE=1, so that it won't start empty if that disk is missing. Back it up with `out/backup --from FOLDER --to NEW_FOLDER`, and never with cp.
- ADMIN_EMAIL and ADMIN_PASSWORD add an organizer. Use an address that's yours, since its mail can reset the password, and that has no account yet, since an existing one isn't promoted. If no organizer can sign in, a new address adds another.
- SMTP is the mail relay's HOST:PORT, and SMTP_LOGIN is user:password@HOST if it needs a login. MAIL_FROM is the sender's address, and SITE_URL is where a mail's links lead.
