# Studentships

This is a web app for a department that pays its graduate students from professors' funds. An applicant can only be made an offer once every year of their studentship is covered, so professors pledge amounts, year by year, to the applicants they want. An administrator enters the applicants, their costs and each professor's funds, and records offers and replies.

The app shows each applicant's gaps, and points out money that's tied up in one half-funded applicant and would complete another. A professor can move their part of it, say no, or propose the whole as a plan, which moves everyone's money together once they have all agreed. The administrator can also raise or lower one year's cost for everyone in the running who has no offer.

[SPEC.md](SPEC.md) is the brief, and [NOTES.md](NOTES.md) has the exact rules and what their terms mean.

## From an empty app to an offer
In this example, Ann and Bob each back an applicant, and neither applicant has enough. The years are those of a department that's admitting during 2026–27, so in a later year, use the first two that the applicant's form shows.

The app is written in Stet, and needs Node 22.15 or later. Start it from this folder:

    ADMIN_EMAIL=you@example.com ADMIN_PASSWORD='a long password' stet run

1. Open http://127.0.0.1:8080 and sign in with that address and password. You're now the administrator.
2. Under **People**, use **Invite someone** for Ann at ann@example.com, and for Bob at bob@example.com. No mail is set up, so their links are printed in the terminal.
3. Under **Funds**, press the pencil beside each of them, and save 50,000 for both 2027–28 and 2028–29.
4. Under **Applicants**, press **Add an applicant** and name her Ines. Press **Remove the last year** three times, enter 40,000 for both years that are left, and press **Add to the list**. Then add Kai, whose form starts with the same costs.
5. Open Ann's link, set a password of at least eight characters, press **Sign in with it**, and sign in as her. Open Ines, press **Make a pledge**, and save 30,000 for each year.
6. Do the same with Bob's link, but pledge 15,000 for each year to Kai.
7. Still as Bob, open **Tied-up money**. It has a suggestion for each applicant:

       Moving $20,000 would complete Ines
       You could move $20,000 from Kai, who is $50,000 short
       $10,000 in 2027–28   $10,000 in 2028–29

       Moving $50,000 would complete Kai
       Ann could move $50,000 from Ines, who is $20,000 short
       $25,000 in 2027–28   $25,000 in 2028–29

8. Press **Move my pledge**, and then **Move it**. Ines is now ready for an offer. Kai is $35,000 short in each year, and has no suggestion, since nothing is taken from someone who is fully covered.
9. Sign out, and sign in as the administrator again. Open Ines, press **Make an offer**, choose a reply date that's still to come, and press **Record offer**. Her pledges are now locked.

Ctrl-C stops the server. What you entered stays in the folder data/.

## Limits
- The app records offers and doesn't send them. Its only mail is invitations and password resets. If the mail relay rejects an invitation, only the server's log says so.
- There's no standard cost. A new applicant's form copies the last-entered applicant who is in the running with no standing offer, or if there's none, the last entered. Those costs miss any change that was made while that applicant had an offer or was out of the running, or after the form was begun. Costs also go by position, so they move to other academic years if you change the first year. Check them before saving.
- A change to a year's cost skips anyone who has an offer or is out of the running, and nothing points that out later, so a new offer to them can rest on the old cost. Its preview doesn't name the plans that it will end.
- To hand over a pledge to a student who has accepted, the administrator takes their offer back. Paid money can then become free in two ways. While a student has no offer, a professor can still lower their own pledge by hand, even for a year that was paid, and a release includes the year that's under way. That money is then free, unless the administrator lowers the funds.
- Reopening a student's application doesn't restore the funds that were marked as paid, so those have to be put back by hand.
- An administrator can disable a professor, release their pledge, and enable them again. Only the applicant's history shows that.
- The Funds screen can't tell two professors of one name apart, even if one has left. An address can't be changed, so inviting someone at a new one makes such a pair. Renaming a professor isn't recorded, and changes the name on everything that they have done.
- The list rounds each year's gap, so $18,499 shows as "$18K", and pledging that much leaves a gap. At 320 pixels wide, it has to be scrolled sideways to show a fifth year.
- When two professors' pledges tie for a suggestion, capitals come first, so Zhang is asked before de Vries.

## What's proved
These hold for every change that the server can make, and are checked again as each one is saved:

- An offer that stands has every year of its recorded costs covered, and its years, costs and pledges don't change. A reply is only recorded for such an offer.
- A professor's pledges never exceed their funds for a year. Money is only pledged to an applicant in the running, for one of their years.
- A professor only changes a colleague's pledge by giving the last agreement to a plan. The plan then moves just what it named, takes nothing from a student, leaves no gap and changes nobody's yearly total. Nobody answers or says no for anyone else, and no plan stays open once it couldn't be carried out.
- An administrator can't make or edit a pledge. They can only release one whose applicant is out of the running or whose professor has left. A student's years that are over are only released as that student goes out of the running.
- A student stays one until they go out of the running. If their first year has begun, that needs an answer about what was paid.
- Only an administrator changes applicants, offers, funds or people, except that someone can be marked as a student if their history shows it.
- An applicant's history is only added to, in the author's own name, and has each change of their name. It goes when they're deleted, which needs them to be out of the running.

These are proved of particular jobs:

- Marking a student's year as paid takes just each backer's pledge out of their funds, so that it doesn't come back as free. Releasing a departed professor's pledge removes it for every year but a student's that are over, and changes no other pledge.
- A change to a year's cost is saved whole or not at all, and changes just the costs that its preview listed, by just that amount.
- A suggestion closes each gap exactly. It only takes what's pledged for the same year to half-funded applicants who aren't students, and never asks a professor who has left or has said no. Following a move shifts just the amounts that were shown. Looking up the pledges and who has left, and listing the moves on a screen, are only tested.
- Another professor's funds make no difference to what a professor is sent by any of the twelve queries that they can call, or to the step that saves one year of a pledge. That leaves out how long a call takes and a call that panics, and nothing checks that a new query is given such a proof. Pledges are open, so anyone can tell that a professor has at least what they've pledged.

The proofs trust sign-in to say who is asking, and the list of people to say who is a professor or has left. That the list matches the accounts is checked on every change, and isn't proved. The proofs also cover changes, and not what an earlier release saved. A new release checks that data's totals, funds, years, offers and open plans as it starts.

## What's only tested
- The server is compared with a plain model on generated seasons. That tests that it accepts what it should, that it finds every suggestion and prefers the right pledges, and that it works out the academic year from the date.
- Scenes run the real page against the real server. They test what the screens, warnings and histories say, who may call what, the example above, races, stale screens, lost calls and restarts. They also test that no other call gives a professor's funds away.
- Chromium measures that the longest text fits at 390 and 1,280 pixels, and that the list's gaps can be read in several languages.
- Scripts run the built server on a season of 600 applicants, and on an earlier release's data, whose students it has to find.

`stet prove` checks the proofs, and `stet test --scripts` runs the tests, which need Chromium and Python 3. The Docker image, the backups and the verifying of a release that are described below haven't been tried.

## The code
The server is in src/, the page is in site/, and share/ has what both use. Start with src/state.stet, which has the data and its rules. [AGENTS.md](AGENTS.md) says where the rest is, and what to keep in mind when changing it.

The page uses Stet's look, data tables, dialogs, menus, tabs, toasts and tooltips. The bars are drawn by hand, since there's no part for charts. Pledges and funds are edited in forms and not in the data table's grid, since all of their years are saved or refused together.

## Putting it online
For a hosting service, run `stet release --verify --target x86_64-linux-gnu` and then `stet deploy docker`, which adds a Dockerfile and out/backup. Ship everything in out/, and give it these settings. `stet doc DEPLOY BACKUPS` has the rest.
- HOST=0.0.0.0 serves other machines, and PORT is 8080 by default. HOSTS lists the names that people call it by, separated by commas, such as studentships.example.edu or a router's nas.lan or nas.fritz.box. The server refuses any other, apart from an address or a local name such as localhost.
- STET_BEHIND_PROXY=https says that a proxy in front of it handles TLS. With no proxy, as on a local network, set it to `none`. Passwords and cookies then travel unencrypted.
- DATA is the folder that it saves in, which has to be on a disk that lasts. After the first start, set DATA_THERE=1, so that it won't start empty if that disk is missing. Back it up with `out/backup --from FOLDER --to NEW_FOLDER`, and never with cp.
- ADMIN_EMAIL and ADMIN_PASSWORD add an administrator, and nobody can sign in until there is one. Any administrator can demote or disable another. Use an address that's yours, since its mail can reset the password. If no administrator can sign in, a new address adds another.
- SMTP is the mail relay's HOST:PORT, and SMTP_LOGIN is user:password@HOST if it needs a login. MAIL_FROM is the sender's address, and SITE_URL is where a mail's links lead.

Take a backup before you upgrade from a release that didn't record who is a student, since that release may refuse the data afterwards. The server finds those students from their histories as it starts, and any plan that draws on one lapses. It doesn't bring back years that the earlier release had already released.
