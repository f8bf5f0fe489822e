# Family Circle Directory

A reunion address book in which each relative shares their email, phone and address by kinship. Relatives propose parent and partner ties, which the other person confirms. Each then chooses circles, such as "out to first cousins" or "Rose and descendants, with partners", says which details each circle gets, and can block anyone. The app works out a personal directory and a family diagram for everyone. Organizers let people in, and remove mistaken ties. NOTES.md has the rules, and the questions that the brief left open.

## Starting it
It needs Stet, and Node 22.15 or later.

    ADMIN_EMAIL=you@example.com ADMIN_PASSWORD=a-long-password stet run --watch

Open http://127.0.0.1:8081 and sign in with those, as the first organizer. Put your own name in under "Name and password". Others create an account and wait for you to let them in, or you invite them. Until mail is set up, the server prints the codes and links that it would send. It starts without those two settings too, but then nobody can be let in.

Organizers can demote or disable each other. Make a second one early, since nobody can confirm their own proposal, even for a late parent.

## What's proved
`stet prove --thorough` proves these, taking the store and the sign-in library on trust.
- **Agreement.** No mutation makes a tie unless one account proposed exactly that tie for one of its people, and a different account confirmed it for the other. Nobody answers for someone else who has an account. A partnership can be ended from either side.
- **Circles.** The one function that hands out someone else's details gives a detail exactly when one of its owner's circles includes the reader and shares it, the reader isn't blocked, and the owner isn't disabled. Only confirmed ties are counted. No other code can open another person's details, circles or blocks. That each query then shows the result beside the right name is only tested.
- **Adoption.** Changing a tie between birth and adoption changes nobody's place in any circle.
- **Separation.** Changing a partnership to a separation changes no circle for anyone but those two, and they keep every place that they have by descent.
- **Who changes what.** Only you can change your details, circles and blocks. Only an organizer lets someone in or removes a tie. Each removal adds a record in that organizer's name, and no record is ever changed.

That nobody is their own ancestor is checked on every change. The check itself is proved to find a loop exactly when there is one.

## What's only tested
`stet test --thorough --scripts` covers the rest:
- That the proofs' definitions mean what a family would expect, against answers worked out by hand and against a separate plain model.
- That a sensible request is accepted, and that each refusal says why.
- That no reply gives away a hidden detail, a block, an adoption or someone else's request, and that someone who is waiting is refused.
- Races, screens that are out of date, lost replies, crashes, the mail, and a family of 600.
- Everything on the page, including the names of relations, the diagram and the download. A few of those tests need Chromium.

## Reading the code
- src/kinship_terms.stet and src/audience.stet say who is in a circle, and src/audience_laws.stet has the laws of adoption and separation.
- src/state.stet has what's saved and the rules for changing it, with src/rules.stet. src/access.stet says who may see what.
- src/routes.stet lists the files that export queries and mutations. The page starts in site/src/app.stet.

Of Stet's parts for pages, the diagram leaves extra/tree_view, since a child has more than one parent. The directory leaves extra/data_table, since it's a set of address cards and not a table.

## Putting it online
For a hosting service, run `stet release --verify --target x86_64-linux-gnu` and then `stet deploy docker`, which adds a Dockerfile and out/backup. Ship everything in out/, and give it these settings. `stet doc DEPLOY BACKUPS` has the rest.
- HOST=0.0.0.0 serves other machines, and PORT is 8080 by default. HOSTS lists the names that people call it by, separated by commas, such as notes.example.com or a router's nas.lan or nas.fritz.box. The server refuses any other, apart from an address or a local name such as localhost.
- STET_BEHIND_PROXY=https says that a proxy in front of it handles TLS. With no proxy, as on a local network, set it to `none`. Passwords and cookies then travel unencrypted.
- DATA is the folder that it saves in, which has to be on a disk that lasts. After the first start, set DATA_THERE=1, so that it won't start empty if that disk is missing. Back it up with `out/backup --from FOLDER --to NEW_FOLDER`, and never with cp.
- ADMIN_EMAIL and ADMIN_PASSWORD add an organizer. Use an address that's yours, since its mail can reset the password. If no organizer can sign in, a new address adds another.
- SMTP is the mail relay's HOST:PORT, and SMTP_LOGIN is user:password@HOST if it needs a login. MAIL_FROM is the sender's address, and SITE_URL is where a mail's links lead.
