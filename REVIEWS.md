# Reviews

## 2027-01-09, at 21a408a
**No bug was found.** The cases under "For the owner to decide" were all seen, and could hurt a user, but each is a stated rule or one that an owner could fairly want.

### What was tried
- **On the built server:** a stranger and a professor at the administrator's calls; extreme years and amounts, odd names and bad cursors; previews that were forged, repeated or replayed; 30 races each of two saves, and of a save against an offer; two administrators demoting or disabling each other; and restarts with ADMIN_EMAIL naming a professor, an invitee or a demoted administrator.
- **Under load:** six professors and an administrator tried about 8,000 random changes at once, and every total still added up. With 3,000 applicants, the list, suggestions and preview each took under 0.1 s. Killing the server as it saved a year's cost, eleven times, always left all of the change or none.
- **On the page:** lost replies and outages; a raise arriving while an edit form, a move, an agreement or an offer was open; a plan carried out under an open pledge form; a demotion under an open table of funds; a phone's screen; and 3,000 random steps in Chromium.
- **A false alarm:** a scene's `type` can change a select while a preview is loading, which leaves the old preview under the new choice. In Chromium, neither the keyboard nor the mouse can.

### For the owner to decide
The worst comes first. Ines, Uma, Tomás and Noor are as in the cases for changing a year's cost, which `intake()` in src/costs.tests sets up, except in the first item.

1. **Money that was paid can come back as free.** In `current_student()`, Ines is in her second year, and $30,000 of Ann's $50,000 for 2026–27 pays her. Take back her offer, as for handing over a pledge. Then close her application, or offer again and record a decline. Nothing asks what was paid, and Ann has all $50,000 free to pledge again. Only the confirmation for taking the offer back warns of it. Should anyone who has ever accepted be asked about?
2. **A new offer can be made on a cost that missed a raise.** Make Ines an offer, raise 2028–29 by $1,500, and take the offer back. She's "Ready for an offer" at $40,000, and a new offer is recorded, while Uma costs $41,500. Tomás also still costs $40,000 if he's reopened after the raise. Should taking back or reopening point out a missed change? This goes with the open question in NOTES.md.
3. **A new applicant's form can start from the cost before a raise.** Enter Zed at $40,000 for 2027–28 and 2028–29, close his application, and raise 2028–29 by $1,500. "Add an applicant" fills in $40,000 for that year, though Ines and Uma now cost $41,500. A form that was begun before the raise also saves $40,000 with no warning. Should the form follow a raise?
4. **Changing a first year takes a raise to another year.** Raise 2029–30 by $1,500, and then edit Noor to start in 2028–29. She costs $31,500 in 2028–29, and $30,000 again in 2029–30. The form shows those amounts, but doesn't point out that they moved. Should a cost stay with its academic year?
5. **A preview doesn't show all that saving will do.** Preview raising 2028–29 by $1,500, have Ann lower her pledge to Uma to $40,000, and save. Uma stops being ready, though she wasn't marked. And in `two_rivals()`, a raise of $1 ends a plan that Ann has agreed to, which the preview doesn't mention. Should it name those plans, and warn when a mark has gone out of date?
6. **An administrator can remove a working professor's pledge.** Disable Ann, release her pledge to Ines, and enable her again. Ines has no pledges, and her history says that Ann "had left". Should Ann be told?
7. **A decline for the wrong student is hard to undo.** In `current_student()`, record a decline that's paid through 2026–27, and reopen it. Ann's funds for those years stay $30,000 lower, so her old pledge is refused. They have to be put back by hand. Should reopening offer to restore them?

Two smaller things:
- With a name of 100 characters, a research interest of 200 and both banners, the first applicant's last gaps are 16 pixels under a phone's bottom bar.
- A tie between professors' pledges puts capitals first, so Zhang is asked to move money before de Vries.
