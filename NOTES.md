# Notes

## Open questions
None.

## Rules that always hold

### Who may see and do what
- Someone who isn't signed in sees nothing. Nobody joins without an invitation.
- A **professor** sees every applicant, pledge and comment, and their own funds. They pledge, and they comment.
- An **administrator** sees all of that, and everyone's funds and email addresses. They comment too, but don't pledge.
- Nobody else sees a professor's funds.
- Only an administrator enters applicants and their costs, sets funds, and records offers and replies.
- Only an administrator changes who is in the department. Each person has the role of their account, and has left just when it's disabled.

### Money
- No offer is made unless every one of its years is fully covered. A surplus in one year never fills another.
- While an offer stands, its years, its costs and its pledges don't change, so a pledge can't be raised either. An offer stands until it's declined or taken back. So an accepted one stands too, and so does one whose reply date has passed, which is marked overdue.
- Nobody pledges in someone else's name, or changes someone else's pledge, except by giving the last agreement to a plan. Pledges are only released for others when their applicant is out of the running, or their professor has left.
- A professor's pledges for a year never come to more than their funds for that year. So funds can't be cut below what's pledged.
- Money is only pledged to an applicant who is still in the running, for one of that applicant's years.
- A suggested move takes only from a half-funded applicant, and leaves its professor's total for each year as it was.
- Someone is a *student* from their acceptance until they're next out of the running, whatever becomes of the offer.
- No suggestion or plan takes money from a student. One may still complete a student.
- No suggestion lists a pledge that its other pledges could do without. A pledge here is one professor's to one applicant, over all years.
- A reply is only recorded for an offer that was made.
- A student whose first year has begun never goes out of the running without an answer about what was paid.
- Recording a decline or closing an application never changes anyone's free money for a year that was marked as paid, and never changes their funds for any other year.
- Releasing a departed professor's pledge never changes a student's years that are over.
- An applicant's history, with its comments, is never rewritten.
- Every change of an applicant's name is in their history, with the old name and the new. Renaming is allowed, even while an offer stands.

### Changing a year's cost for everyone
- The change is saved whole or not at all, and changes just the costs that its preview showed, by just that amount.
- It never reaches someone whose offer stands, and doesn't catch up with them later.
- It changes no other year's cost, no pledge and nobody's funds.

### Plans, and saying no
- A plan moves all of its money or none. It moves only while every one of its professors agrees to exactly those moves, leaves its applicant with no gap, and changes nobody's total for any year.
- Every open plan could be carried out right now, just as it's shown.
- No suggestion or open plan asks for a move that its professor has said no to.
- Nobody agrees, withdraws, says no or takes a no back for anyone else.
- An applicant has at most one open plan, and its moves never change. It moves and reserves nothing while it's open. Once it has ended it never reopens, and answers to it are refused.

## Other rules
- A studentship runs for two to eight years, chosen for each applicant, and each year has a cost of its own.
- An administrator can raise or lower one year's cost by a whole-dollar amount, for everyone who has that year, is in the running and has no standing offer. A preview comes first, with each old and new cost, marks who would stop being ready for an offer or become ready, and names those whose offer keeps their cost as it is. Each of them gets the usual history entry, and open plans lapse as they do after any change of costs.
- That change is refused if the amount is zero, if nobody would change, or if a new cost would be under $1 or over $10,000,000, which names one such applicant. It's also refused if it would now change other applicants than its preview showed, or start from other costs for that year. A preview stays as it was made, so a pledge since then can leave a mark out of date, and doesn't stop the save.
- A new applicant's form starts from the costs of the last-entered applicant who is in the running with no standing offer, or if there's none, from those of the last entered.
- Funds are entered for each academic year, and what's left of one doesn't carry into the next.
- An offer may have years that are over, since that's how current students are entered. So the applicant's form offers the seven years before this one as a first year.
- An applicant is *half-funded* if they have some pledge, some gap and no offer, whatever the fraction. So is a student whose offer has been taken back, and the list's figures count them. Their professors can then change their pledges by hand.
- A year may be pledged more than it costs. The surplus is shown, still counts against the professor's funds, and is locked with the rest by an offer.
- A suggestion draws only on half-funded applicants who aren't students, and only appears if their pledges would close every gap. It leaves out unpledged funds, which are private, the pledges of professors who have left, and any whose professor has said no to moving it to that applicant. Each professor is told separately which half-funded applicants their own free funds would complete, and never of one with no pledges.
- A suggestion prefers one pledge that's enough by itself, then professors who already back the applicant, and then the money of whoever is furthest from an offer. A tie goes to the applicant who was entered first, and then by the professor's name.
- Pledges are chosen in that order until every gap is closed. Then, from the last to the first, each is left out if the others still chosen, taken in full, would close every gap. The amounts come from those that remain, in the same order. That isn't always the fewest moves possible.
- A move goes ahead if the professor's own part is as they saw it, even if the rest of its suggestion has changed.
- A professor who is named in a suggestion, or an administrator, can propose it as a plan. That's refused if any of its moves has changed since it was shown. A professor who proposes has agreed, so a plan with only their moves is carried out at once.
- A proposal sends the moves that were shown, so one with thousands of them can be refused as too large, at the server's limit of 2 MB for a request.
- A professor agrees to all of their moves at once, and can withdraw that while the plan is open. Their answer is refused if they have given another since the plan was shown, even one that was then undone. The proposer or an administrator can cancel a plan.
- An agreement isn't refused for having become the last one while it was on its way, so two professors who agree at the same moment carry the plan out. The dialog follows the others' answers while it's open, and warns that the money moves as soon as they have all agreed.
- An open plan doesn't offer "Move my pledge". A professor can still pledge by hand, or follow a move from a screen that still shows the suggestion, and the plan then lapses.
- A plan lapses as soon as its applicant is out of the running, one of its professors has left, an applicant whom it draws on is no longer half-funded or is a student, a pledge holds less for some year than it would take, or some year's gap isn't exactly what it would move. Nothing else makes it lapse. The history gives the first of those reasons that's true, under the name of whoever made the change.
- Students in data from earlier releases are found from their histories as the server starts. A plan that draws on one lapses then, under the name "The app". Years that an earlier release had already released aren't brought back.
- A professor can say no to a move of theirs that's suggested or planned at that moment, whatever its amounts have become. That ends the applicant's open plan if it draws on that pledge. The no lasts until they take it back or either applicant is deleted, and never stops them pledging by hand.
- Proposals, answers, noes and endings are in the history of the applicant who would get the money. A plan's moves are in both applicants' histories, each under the name of the professor whose money it was.
- An open plan takes the place of its applicant's suggestion, and is counted with the suggestions. Plans come first, even for applicants with no pledges. A professor is told on every screen how many await them, unless none does. No mail is sent.
- Comments have no limit, since members are invited and can be disabled.
- Suggestions and plans are listed ten at a time, and a history fifty entries at a time.
- Suggestions for applicants with no pledges are left out of the list until they're asked for. They always show on that applicant's own screen.
- A decline, even after an acceptance, or closing an application, releases its pledges. Reopening it doesn't bring them back. Taking an offer back keeps them.
- Closing the application of a student whose first year has begun, or recording their decline, has to give the last year that was paid. That's "None" or one of their years that has begun, and any other year is refused. Nobody else needs an answer.
- For each year up to and including that one, each backer's funds fall by their whole pledge at that moment, surplus included, even if they have left. A part-paid year counts as paid, and the administrator can correct the funds afterwards. Reopening doesn't restore them. The history gives the answer, and nobody's funds.
- An accepted offer can be taken back, since that's how a pledge is handed over. If any of a student's years has begun, the confirmation names them, and warns that money already paid will be unlocked. That goes for a later offer to them too.
- A decision about an applicant or an account is refused if another has been recorded since it was shown, even one that was then undone. Forms, suggested moves and a change to a year's cost only compare their values, so they don't notice a change that was undone.
- A reply date can't be set in the past. It has passed once that day has ended everywhere on Earth, which is at noon UTC on the next.
- A pledge or a professor's funds is saved whole or not at all. An amount for a year that has been dropped since the form was opened has to be cleared first.
- A year that has pledges can't be dropped from a studentship, so a deferral waits for those to be withdrawn.
- Only an applicant who has declined, or whose application is closed, can be deleted. Their history and comments go with them. The server's files can hold those for another day, and backups keep them.
- A professor whose account is disabled counts as having left. Their pledges still count, and are marked, and an administrator can release any that no offer rests on.
- Such a release keeps a student's years that are over, and both its confirmation and the history name them. If only those are left, there's nothing to release and no warning, and the table of pledges just marks the professor in gray. For anyone else, every year is released.
- Leaving is easy to undo, since a mistaken click must be mendable. So an administrator can disable a professor, release such a pledge, and enable them again. The release stays in the applicant's history.
- A professor who has pledges can't be made an administrator, and making anyone else one erases their funds.
- An address can't be invited twice. "Invite again" only sends a new link, and not to a disabled account. Withdrawing an invitation erases any funds that were entered for it.
- Entered text wraps on every screen, with or without spaces. Only a person's name is ever shortened, in the top bar and on a year's bar, and an applicant's own screen has all of their text.
- At 390 by 800 pixels, the list shows its figures, its banners, and its first applicant's name and yearly gaps without scrolling. Entered text isn't shortened for that, so a name and a research interest that take more than about seven lines can still push the gaps down.
- Money is written the same way in every language, as "$48,000". The list's yearly gaps are rounded to the nearest, as "$48K" or "$1.5K", and each is clear of the next.
- Amounts are whole US dollars, up to $10,000,000 each. An academic year begins on September 1, by UTC.
- Funds can be entered for this academic year, the next six, and any other that an applicant in the running needs. That goes for a past year that was marked as paid too, which reopening the student brings back.
- The app records offers and doesn't send them. Its only mail is invitations and password resets.
