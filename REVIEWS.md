# Reviews
The owner has answered every question below. NOTES.md has the rules that changed, and for the rest, the behavior that's described here stands.

## 2027-01-09, at 2ab3195
A second review, of what the one below didn't try. **It found one small bug, in how the list is drawn.** None was found in money, access or saved data.

### The bug
**The list's yearly gaps are printed over each other in an Australian browser.**
- **Input:** Set the browser's language to English (Australia), `en-AU`. Enter an applicant who costs $48,000, $49,000, $50,000, $51,000 and $52,000, with no pledges, and open the list at 390 pixels wide.
- **Right answer:** Five separate gaps that can be read, as in `en-US`, where they're "$48K", "$49K" and so on. SPEC.md has the app show each applicant's gaps, and NOTES.md has a phone show them.
- **What it did:** They read "USD 48K", "USD 49K" and so on, and each runs 8 pixels into the next, so that its K is under the next U. The five bars also merge into one. Gaps overlap at 1,280 pixels too. In `en-CA` and `en-GB` they touch, or overlap by up to 3 pixels. The digits are right, and so is "Still needed".

### What was tried
- **Upgrades and damage:** data saved by four earlier versions, each killed and then opened by this one, with the same people, funds, gaps and histories afterwards; each data file cut short or removed; a damaged journal; a second server on the folder; a link to it; and the folder replaced while in use. The server always had all of its data, or refused to start or save.
- **Against a new model,** written from NOTES.md, with 12 applicants and six professors: about 2,000 random changes, which gave the same suggestions, plans and reasons for a lapse. Replaying each history gave its applicant's pledges.
- **Accounts and mail:** invitations that had expired or been withdrawn, or whose invitee was disabled or promoted; an address in other capitals; a relay that was down through a restart; a session that ended under a pledge form; and two professors on one browser.
- **On the page:** double clicks, a held Enter key, and a second press while the next screen loads; a colleague's change under an open question, menu or offer; years that come or go under a form for a pledge or funds; September 1 passing under an open screen; reloads and Back; odd addresses, dates and names; ten languages, widths from 320 to 1,920 pixels, and 1,500 applicants.
- **Not tried:** `stet deploy docker`, backups and the verifying of a release, whose tools weren't installed. The release itself passed.

### For the owner to decide
Each was seen, and the worst comes first. `current_student()` and `two_rivals()` are in src/department.tests, and `intake()` is in src/costs.tests.

1. **During a handover, the app suggests moving money that pays a current student.** In `current_student()`, disable Ann, take back Ines's offer and release Ann's pledge. Ines is now half-funded. Enter Uma at $12,000 for 2026–27 and $10,000 for 2027–28. Bob is told to move $22,000 from Ines, which includes all that he pays her this year. Nothing tells him that she's a current student, and once he has moved it, Uma's offer is recorded. This goes further than the first case below, since Ines needn't leave. Should suggestions pass over anyone who has accepted before?
2. **A handover needs new money for years that are over.** After that release, Ines is $30,000 short in 2025–26, which Ann has paid. Cy takes over 2026–27 and 2027–28, but a new offer is refused for 2025–26. Dropping that year is refused too, since Bob pledged to it. So Bob has to withdraw a pledge that he has paid, or someone has to pledge the year a second time. Should a release keep the years that are over?
3. **The Funds screen can't tell two professors of one name apart.** An address can't be changed, so in `two_rivals()`, disable Ann and invite her at a new one. Funds has two rows called "Ann", with no address and no mark for who has left. Funds that are entered for a namesake would be shown to the wrong person. Should it show both of those?
4. **Renaming a professor changes who is shown to have said what.** In `two_rivals()`, have Ann comment on Kai, and rename her to Bob. Kai's history shows her comment and her pledge as Bob's, just like his own, and nothing records the rename. Should it, as it does for an applicant?
5. **"Your free funds would complete any one of these" leaves out anyone with no pledges.** In `intake()`, give Ann $900,000 for 2030–31 too. Her list has Kai, who is $64,000 short, and not Noor, who is $60,000 short. Noor appears once Bob pledges her $1. NOTES.md says that a professor is told whom their free funds would complete, with no exception. Which should change?
6. **The administrator isn't told that an invitation was refused.** If the mail relay rejects the address, the invitation still succeeds, and the person stays listed as invited. Only the server's log says that it gave up. Should People show that?

Two smaller things:
- At 320 pixels wide, a fifth year is off the list's edge until it's scrolled sideways. Someone who is only short in that year shows four ticks.
- The list rounds a year's gap down as well as up, so $18,499 shows as "$18K", and pledging that much leaves a gap.

## 2027-01-09, at 21a408a
**No bug was found.** The cases under "For the owner to decide" were all seen, and could hurt a user, but each is a stated rule or one that an owner could fairly want.

### What was tried
- **On the built server:** a stranger and a professor at the administrator's calls; extreme years and amounts, odd names and bad cursors; previews that were forged, repeated or replayed; 30 races each of two saves, and of a save against an offer; two administrators demoting or disabling each other; and restarts with ADMIN_EMAIL naming a professor, an invitee or a demoted administrator.
- **Under load:** six professors and an administrator tried about 8,000 random changes at once, and every total still added up. With 3,000 applicants, the list, suggestions and preview each took under 0.1 s. Killing the server as it saved a year's cost, eleven times, always left all of the change or none.
- **On the page:** lost replies and outages; a raise arriving while an edit form, a move, an agreement or an offer was open; a plan carried out under an open pledge form; a demotion under an open table of funds; a phone's screen; and 3,000 random steps in Chromium.
- **A false alarm:** a scene's `type` can change a select while a preview is loading, which leaves the old preview under the new choice. In Chromium, neither the keyboard nor the mouse can.

### For the owner to decide
The worst comes first. Ines, Uma, Tomás and Noor are as in the cases for changing a year's cost, which `intake()` in src/costs.tests sets up, except in the first item.

1. **Money that was paid can come back as free.** In `current_student()`, Ines is in her second year, and $30,000 of Ann's $50,000 for 2026–27 pays her. Take back her offer, as for handing over a pledge. Then close her application, or offer again and record a decline. Nothing asks what was paid, and Ann has all $50,000 free to pledge again. Only the confirmation for taking the offer back warns of it. Should anyone who has ever accepted be asked about?
2. **A new offer can be made on a cost that missed a raise.** Make Ines an offer, raise 2028–29 by $1,500, and take the offer back. She's "Ready for an offer" at $40,000, and a new offer is recorded, while Uma costs $41,500. Tomás also still costs $40,000 if he's reopened after the raise. Should taking back or reopening point out a missed change? This goes with the open question in NOTES.md.
3. **A new applicant's form can start from the cost before a raise.** Enter Zed at $40,000 for 2027–28 and 2028–29, close his application, and raise 2028–29 by $1,500. "Add an applicant" fills in $40,000 for that year, though Ines and Uma now cost $41,500. A form that was begun before the raise also saves $40,000 with no warning. Should the form follow a raise?
4. **Changing a first year takes a raise to another year.** Raise 2029–30 by $1,500, and then edit Noor to start in 2028–29. She costs $31,500 in 2028–29, and $30,000 again in 2029–30. The form shows those amounts, but doesn't point out that they moved. Should a cost stay with its academic year?
5. **A preview doesn't show all that saving will do.** Preview raising 2028–29 by $1,500, have Ann lower her pledge to Uma to $40,000, and save. Uma stops being ready, though she wasn't marked. And in `two_rivals()`, a raise of $1 ends a plan that Ann has agreed to, which the preview doesn't mention. Should it name those plans, and warn when a mark has gone out of date?
6. **An administrator can remove a working professor's pledge.** Disable Ann, release her pledge to Ines, and enable her again. Ines has no pledges, and her history says that Ann "had left". Should Ann be told?
7. **A decline for the wrong student is hard to undo.** In `current_student()`, record a decline that's paid through 2026–27, and reopen it. Ann's funds for those years stay $30,000 lower, so her old pledge is refused. They have to be put back by hand. Should reopening offer to restore them?

Two smaller things:
- With a name of 100 characters, a research interest of 200 and both banners, the first applicant's last gaps are 16 pixels under a phone's bottom bar.
- A tie between professors' pledges puts capitals first, so Zhang is asked to move money before de Vries.
