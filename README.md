# Studentships

A marine science department's applicant list, where professors pledge parts of their grants until a promising student is funded for every year. It shows each applicant's gaps year by year, and points out money that's tied up in half-funded applicants and would complete another. A professor can move their part of that in one step, say no to it, or propose the whole as a plan, which moves everyone's money together once they have all agreed. The administrator enters applicants, costs and funds, and records offers and replies. They can also raise or lower one year's cost in a step, for everyone in the running who has no offer.

The app keeps no standard cost, so it can't always know the right one for a new applicant. Their form copies the last-entered applicant who is in the running with no standing offer, or if there's none, the last entered. Those costs miss any change that was made while that applicant had an offer or was out of the running, or after the form was begun. They also go by position, so they move to other academic years if the first year differs. Check them before saving.

[SPEC.md](SPEC.md) is the brief, and [NOTES.md](NOTES.md) has the rules and the open questions.

## Starting it
It's written in Stet, and needs Node 22.15 or later to run like this:

    ADMIN_EMAIL=you@example.com ADMIN_PASSWORD='a long password' stet run --watch

Open http://127.0.0.1:8081 and sign in. Invite the professors under People, enter what they have under Funds, and add the applicants. `stet run` prints each invitation's link in place of mailing it. The server also starts with no settings, but nobody can sign in until it has an administrator. Any administrator can demote or disable another.

`stet prove` checks the proofs, and `stet test --scripts` runs the tests, which need Chromium and Python 3.

## What's proved
An offer *stands* until it's declined or taken back, so an accepted one stands too. An applicant is *out of the running* once they have declined or their application is closed. Someone is a *student* from their acceptance until they're next out of the running, whatever becomes of the offer.

These are proved for every change that the server can make, and are checked again as each one is saved:

- An offer that stands has every one of its years covered by that year's pledges. That goes by the applicant's recorded costs, which can be out of date: a change to a year's cost skips anyone who has an offer or is out of the running, and doesn't catch up with them later.
- While an offer stands, its years, costs and pledges don't change.
- A professor's pledges for a year never exceed their funds for it, whether a pledge rises or the funds are cut. Only a professor has funds, so one who has pledges can't be promoted or removed.
- A professor only changes a colleague's pledge by carrying out a plan that all of its other professors have agreed to. That ends the plan, takes just the money that it named, takes none from a student, leaves the plan's applicant with no gap, and changes nobody's total for any year.
- An administrator can't make or edit a pledge. They can release one, but only if its applicant is out of the running or its professor has left, which means that their account is disabled. They can't release a student's years that are over, except as that student goes out of the running.
- A student stays one until they're out of the running. If their first year has begun, the change that takes them out adds an answer about what was paid to their history.
- An open plan's moves never change. Nobody agrees, withdraws, says no or takes a no back for anyone else. Deleting an applicant can remove the noes that name them.
- No plan stays open if it has one of the reasons to lapse that NOTES.md lists, or if it asks for a move that its professor has said no to.
- Only an administrator changes applicants, offers, funds or the list of people, and a reply is only recorded for an offer that stands. The one exception is that someone can be marked as a student if their history shows that they are, which the server does as it starts.
- Money is only pledged for one of its applicant's years, and an applicant who is out of the running holds none.
- An applicant's history is only added to, in the author's own name, until that applicant is deleted. Only one who is out of the running can be deleted. A plan's move is saved in the name of whoever agreed last. That it's shown under the professor whose money it was is only tested.
- A change of an applicant's name adds an entry to their history, with the old name and the new. Renames from before this rule aren't there.

It's also proved that an invitation changes nobody who is already on the list of people, and that a screen is sent at most fifty entries of a history at a time, or ten suggestions and plans.

Those proofs cover changes, and not what was saved before. When a new release starts, it checks the saved data against the rules on totals, funds, years, offers and open plans. It also finds the students in an earlier release's data from their histories. That it finds just the right ones is only tested, and the proofs about students go by what it found.

These are proved of recording an offer, a reply or any other decision:

- A decline or a closing never changes anyone's free money for a year that it marks as paid, and no decision changes anyone's funds for any other year. For a paid year, each backer's funds fall by just their pledge to that student.
- A student whose first year has begun can't be closed or recorded as declining without an answer about what was paid. A year is only taken as that answer if it's one of theirs and has begun.
- Releasing a departed professor's pledge removes it for each of the applicant's years, apart from a student's years that are over, and changes no other pledge.

Paid money goes by the pledges at that moment. While a student has no offer, a professor can still lower their own pledge by hand, even for a year that was paid, and a release includes the year that's under way. That money is then free, unless the administrator lowers the funds. Working out the academic year from the date is only tested. So are that a good answer or release is accepted, that a release with nothing left is refused, and what the warnings, the dialogs and the history show.

These are proved of changing a year's cost for everyone:

- A preview lists just the applicants and old costs that saving it would change, and each new cost is the old one plus the amount.
- A save that's refused changes nothing. One that succeeds starts from the old costs that were shown, and changes each by just that amount. Apart from adding to histories, it changes nothing else: no other year's cost, no other applicant, no pledge and nobody's funds. Any open plan that no longer fits then lapses.
- A save only succeeds if it covers everyone who has that year and is in the running with no offer, and nobody else.

That a good change is accepted, and that an amount of zero or a change to nobody is refused, are only tested. So are the marks for who stops being ready or becomes ready, the history entries, the words of a refusal, and that the screen saves the preview which it shows.

These are proved of suggestions and moves:

- A suggestion draws only on other applicants who are half-funded and aren't students, and on professors who haven't left. What a move takes for a year is no more than its professor pledged to that applicant for that same year. Together, its moves close each gap exactly. Looking up what each professor has pledged and whether they have left, and listing the moves on a screen, are only tested.
- Amounts to move are found just when the pledges that are considered have enough for every year's gap. That every movable pledge is considered, that the list leaves out nobody who could be completed, and which pledge is preferred, are only tested.
- Every pledge that those amounts come from is needed: the rest of them, even taken in full, would leave a gap. That a suggestion lists just those pledges is only tested, and so is which one is left out when there's a choice.
- No suggestion that's sent to a screen asks for a move that its professor has said no to.
- Following a move leaves every professor's total for every year as it was. It shifts just the amounts that were shown, changes no other pledge, and only takes from an applicant who has a gap and no offer at that moment, and isn't a student.

These are proved of plans:

- The step that saves an agreement carries out the plan just when all of its other professors have agreed, and otherwise changes no pledge. It then makes every move and no other, leaves no gap and keeps everyone's totals. That holds for a plan with one professor too. It checks once more, on every call, that the plan can be carried out. The compiler checks that only agreeing and proposing can carry one out.
- The check that follows each change ends just the plans that have a reason to lapse, or that someone has said no to. It leaves the others as they were.
- The check before an agreement or a withdrawal only lets through one of the plan's professors, and only for the very plan that they were shown, while it's still open.

That a plan saves the moves which were shown and shows the moves which it saved is only tested. So are who may propose and cancel, the counts of plans that await someone, and what the history says, including the reason for a lapse.

These are proved of the privacy of funds:

- Another professor's funds make no difference to what a professor is sent by any of the twelve queries that they can call, even as a refusal. Nor do they affect the step that saves one year of a pledge: whether it's refused, in what words, or what it saves.
- The compiler checks that the only code which reads an amount of funds is three of those queries, that step of a pledge, the administrator's table and form for funds, the recording of a decision, and the rules.

That leaves out how long a call takes, and a call that panics. Nothing checks that a new query is given such a proof. The proofs trust sign-in to say who is asking. A whole pledge or move, which takes that step for several years, is only tested for leaks, and so are the calls that change plans and noes, which read no funds. Pledges are open, so anyone can tell that a professor has at least what they've pledged.

## What's only checked or tested
Each change is checked for one more rule, which isn't proved: that the list of people matches the accounts, in who is on it, their roles and who has left. The proofs above go by that list when they say that someone is a professor, or has left.

The rest is tested:

- **That the server accepts what it should.** It's compared with a plain model on generated seasons, with three applicants who start in different years. Those have pledges, funds, changes of years and costs, changes to one year's cost for everyone with their previews, offers and replies, students whose offers are taken back, declines and closings in a year that was paid, deleting, September 1 passing, suggested moves, plans and their answers, noes, promotions, and professors who leave and have their pledges released. Every gap, pledge, suggestion, plan and no is compared after each step, and so are the costs that a new applicant's form would start from.
- **That a form of yearly amounts is saved as it was sent,** or refused, and that no decision is taken from a screen that has missed another.
- **That no route gives funds away,** on five pairs of scenes that differ only in one professor's funds.
- **That long text fits.** The signed-in screens and the dialogs that show entered text are measured in Chromium at 390 and 1,280 pixels, with the longest names and texts that are allowed.
- **That a phone shows the first applicant.** The list is measured in Chromium at 390 by 800 pixels, with both banners, long names and eight years.
- **That the list's gaps can be read.** They're measured in Chromium in seven settings of its language, with gaps from $888 to $10M. The compiler checks that the page doesn't use the library's formats for money, which follow that language.
- **That an earlier release's data opens,** on the built server, where a saved plan that draws on a student lapses.
- Who can call what, reply dates, the figures and bars on the screens, races, stale screens, late and lost calls, restarts, and a season of 600 applicants on the built server, with a flood of comments, of token pledges and of open plans, and a raise for all of them.

## The code
- src/ is the server. Start with state.stet and rules.stet for the data and its rules, access.stet for who may do what, tied_up.stet for the suggestions, plans.stet and lapses.stet for plans, offers.stet for decisions and releases, costs.stet for changing a year's cost, and privacy.stet for the proofs about funds.
- site/ is the page, and share/ is what both of them use.
- The page uses Stet's look, data tables, dialogs, menus, tabs, toasts and tooltips. The bars are drawn by hand, since there's no part for charts. Pledges and funds are edited in forms and not in the data table's grid, since all of their years are saved or refused together.

## Putting it online
For a hosting service, run `stet release --verify --target x86_64-linux-gnu` and then `stet deploy docker`, which adds a Dockerfile and out/backup. Ship everything in out/, and give it these settings. `stet doc DEPLOY BACKUPS` has the rest.
- HOST=0.0.0.0 serves other machines, and PORT is 8080 by default. HOSTS lists the names that people call it by, separated by commas, such as studentships.example.edu or a router's nas.lan or nas.fritz.box. The server refuses any other, apart from an address or a local name such as localhost.
- STET_BEHIND_PROXY=https says that a proxy in front of it handles TLS. With no proxy, as on a local network, set it to `none`. Passwords and cookies then travel unencrypted.
- DATA is the folder that it saves in, which has to be on a disk that lasts. After the first start, set DATA_THERE=1, so that it won't start empty if that disk is missing. Back it up with `out/backup --from FOLDER --to NEW_FOLDER`, and never with cp.
- ADMIN_EMAIL and ADMIN_PASSWORD add an administrator. Use an address that's yours, since its mail can reset the password. If no administrator can sign in, a new address adds another.
- SMTP is the mail relay's HOST:PORT, and SMTP_LOGIN is user:password@HOST if it needs a login. MAIL_FROM is the sender's address, and SITE_URL is where a mail's links lead.

Take a backup before you upgrade from a release that didn't record who is a student, since that release may refuse the data afterwards.
