# Notes

## Open questions
None.

## Rules that always hold
An offer *stands* until it's declined or taken back, so an accepted or overdue one stands too. An applicant is *out of the running* once they have declined or their application is closed. They're *half-funded* if they have some pledge, some gap and no standing offer, whatever the fraction. Someone is a *student* from their acceptance until they're next out of the running, whatever becomes of the offer, so a student can be half-funded too.

### Who may see and do what
- Someone who isn't signed in sees nothing. Nobody joins without an invitation.
- Everyone who is signed in sees every applicant, pledge and comment, and can comment. Only professors pledge.
- Only administrators and the professor themselves see a professor's funds, and only administrators see email addresses.
- Only an administrator enters applicants and their costs, sets funds, records offers and replies, and changes who is in the department.
- Each person has the role of their account, and has *left* just when it's disabled.

### Pledges and offers
- Nobody pledges in someone else's name. Nobody changes someone else's pledge, except by a plan's last agreement or a release.
- A professor's pledges for a year never come to more than their funds for that year. So funds can't be cut below what's pledged, and a professor who has pledges can't be made an administrator.
- Money is only pledged to an applicant who is in the running, for one of their years. So a year that has pledges can't be dropped.
- No offer is made unless every one of its years is fully covered. A surplus in one year never fills another.
- While an offer stands, its years, its costs and its pledges don't change, so a pledge can't be raised either.
- A reply is only recorded for an offer that stands.
- A pledge is only *released* in two cases. All of an applicant's are when they go out of the running, and reopening doesn't bring them back. And an administrator can release one whose professor has left, if no offer rests on it. That never changes a student's years that are over, which the confirmation and the history name. Until then the pledge counts, and is warned of unless only such years are left.
- A student whose first year has begun never goes out of the running without an answer about the last year that was paid. That's "None" or one of their years that has begun. For each year up to and including that one, each backer's funds fall by their whole pledge at that moment, surplus included, even if they have left. So nobody's free money changes for a paid year, and nobody's funds change for any other.
- An applicant's history, with its comments, is never rewritten. It has every change of their name, with the old name and the new, even one that's made while an offer stands.

### Changing a year's cost for everyone
- The change is saved whole or not at all. It changes just the costs that its preview showed, by just that amount, and so no other year's cost, no pledge and nobody's funds.
- It never reaches someone whose offer stands, and doesn't catch up with them later.

### Suggestions and plans
- A suggestion or a plan draws only on pledges to half-funded applicants who aren't students, though it may complete a student. It never draws on unpledged funds, on a professor who has left, or on a pledge whose professor has said no to that move.
- A move, alone or in a plan, leaves each professor's total for each year as it was.
- No suggestion lists a pledge that its other pledges could do without. A pledge here is one professor's to one applicant, over all years.
- A plan moves all of its money or none, and leaves its applicant with no gap. It moves only while every one of its professors agrees to exactly those moves, and reserves nothing until then.
- An applicant has at most one open plan. Its moves never change, and it could be carried out right now, just as it's shown. Once it has ended it never reopens, and answers to it are refused.
- Nobody agrees, withdraws, says no or takes a no back for anyone else.

## Other rules

### Applicants, costs and funds
- A studentship runs for two to eight years, chosen for each applicant, and each year has a cost of its own.
- An offer may have years that are over, since that's how current students are entered. So the applicant's form offers the seven years before this one as a first year.
- Only an applicant who is out of the running can be deleted. Their history and comments go with them. The server's files can hold those for another day, and backups keep them.
- A change to a year's cost is by a whole-dollar amount. Its preview has each old and new cost, marks who would stop being ready for an offer or become ready, and names those whose offer keeps their cost as it is. Each applicant whom it changes gets a history entry.
- That change is refused if the amount is zero, if nobody would change, or if a new cost would be under $1 or over $10,000,000, which names one such applicant. It's also refused if it would now change other applicants than its preview showed, or start from other costs for that year. A pledge since then can leave a mark out of date, and doesn't stop the save.
- Funds can be entered for this academic year, the next six, and any other that an applicant in the running needs. What's left of one year doesn't carry into the next.
- A year may be pledged more than it costs. The surplus is shown, still counts against the professor's funds, and is locked with the rest by an offer.
- A pledge or a professor's funds is saved whole or not at all. An amount for a year that has been dropped since the form was opened has to be cleared first.
- Amounts are whole US dollars, up to $10,000,000 each. An academic year begins on September 1, by UTC.

### Offers and students
- A reply date can't be set in the past. It has passed once that day has ended everywhere on Earth, which is at noon UTC on the next. The offer is then marked overdue.
- Taking an offer back keeps its pledges. If any of a student's years has begun, the confirmation names them, and warns that money already paid will be unlocked. That goes for a later offer to them too.
- Only a student whose first year has begun is asked what was paid. A part-paid year counts as paid, and the administrator can correct the funds afterwards. The history gives the answer, and nobody's funds.
- A decision about an applicant or an account is refused if another has been recorded since it was shown, even one that was then undone. Forms, suggested moves and a change to a year's cost only compare their values, so they don't notice a change that was undone.

### Suggestions
- A suggestion only appears if its moves would close every gap. It prefers one pledge that's enough by itself, then professors who already back the applicant, and then the money of whoever is furthest from an offer. A tie goes to the applicant who was entered first, and then by the professor's name.
- Pledges are chosen in that order until every gap is closed. Then, from the last to the first, each is left out if the others still chosen, taken in full, would close every gap. The amounts come from those that remain, in the same order. That isn't always the fewest moves possible.
- A move goes ahead if the professor's own part is as they saw it, even if the rest of its suggestion has changed.
- Suggestions for applicants with no pledges are left out of the list until they're asked for. They always show on that applicant's own screen.
- Each professor is told which half-funded applicants their own free funds would complete, and so never of one with no pledges.

### Plans, and saying no
- A professor who is named in a suggestion, or an administrator, can propose it as a plan. That's refused if any of its moves has changed since it was shown, or if thousands of moves take it over the server's limit of 2 MB for a request. A professor who proposes has agreed, so a plan with only their moves is carried out at once.
- A professor agrees to all of their moves at once, and can withdraw that while the plan is open. Their answer is refused if they have given another since the plan was shown, even one that was then undone. The proposer or an administrator can cancel a plan.
- An agreement isn't refused for having become the last one while it was on its way, so two professors who agree at the same moment carry the plan out. The dialog follows the others' answers while it's open, and warns that the money moves as soon as they have all agreed.
- An open plan takes the place of its applicant's suggestion, and doesn't offer "Move my pledge". A professor can still pledge by hand, or follow a move from a screen that still shows the suggestion, and the plan then lapses.
- Plans are counted with the suggestions and listed before them, even for applicants with no pledges. A professor is told on every screen how many await them, unless none does.
- A plan lapses as soon as its applicant is out of the running, one of its professors has left, an applicant whom it draws on is no longer half-funded or is a student, a pledge holds less for some year than it would take, or some year's gap isn't exactly what it would move. Nothing else makes it lapse. The history gives the first of those reasons that's true, under the name of whoever made the change, or "The app" if the server found a student in earlier data as it started.
- A professor can say no to a move of theirs that's suggested or planned at that moment, whatever its amounts have become. That ends the applicant's open plan if it draws on that pledge. The no lasts until they take it back or either applicant is deleted, and never stops them pledging by hand.
- Proposals, answers, noes and endings are in the history of the applicant who would get the money. A plan's moves are in both applicants' histories, each under the name of the professor whose money it was.

### People
- Making someone an administrator, or withdrawing their invitation, erases any funds that were entered for them.
- An address can't be invited twice. "Invite again" only sends a new link, and not to a disabled account.
- Comments have no limit, since members are invited and can be disabled.

### The screens
- Suggestions and plans are listed ten at a time, and a history fifty entries at a time.
- A table of pledges marks a professor who has left in red, or in gray if there's nothing to release.
- Entered text wraps on every screen, with or without spaces. Only a person's name is ever shortened, in the top bar and on a year's bar, and an applicant's own screen has all of their text.
- At 390 by 800 pixels, the list shows its figures, its banners, and its first applicant's name and yearly gaps without scrolling. A name and a research interest that take more than about seven lines can still push the gaps down.
- Money is written the same way in every language, as "$48,000". The list's yearly gaps are rounded to the nearest, as "$48K" or "$1.5K", and each is clear of the next.
