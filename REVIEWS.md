# Reviews

## 2027-01-08, at e98ab8a

### What was tried
All of it ran on the built server, and the screens in Chromium.
- **Marking:** about 60 drills of hard wordings, and about 1,000 random ones with odd text. The server never panicked, and each early answer named the first summary in which it was current. Ann, Bo, Cy, Fay, and Di before her ruling, had the counts in the ticket's cases.
- **Callers:** a visitor and a trainee on editors' calls, an editor on an admin's, six saves and six rulings at once, and a restart. Nothing got through, was saved twice or was lost.
- **Screens:** 28 trainees' results, ruling while the list reorders, closing a drill during a summary, editing a bulletin while its fact is removed, and a rehearsal of the largest drill.
- **Size:** with 40 trainees giving ordinary lists on 8 facts and 30 bulletins, the results took 0.2 s.

### Bugs, worst first
**1. A rehearsal panics, or puts answers under the wrong facts, once the facts have changed.**
- Input: add the sample drill, choose Rehearsal, open bulletin 1, and type "5.8" for Magnitude without saving. Choose Script, add the fact "Deaths", go back to Rehearsal, and open bulletin 1.
- Right answer: a form with all seven fields. A rehearsal is "what a trainee sees", and going between it and the script is how a draft gets written.
- What it did: the page panicked (index out of range, site/src/summaries.stet:47), and said "Something went wrong." The form had no Deaths field, and Save was refused. A reload did the same again, until the old typing was discarded.
- With "10" typed for Depth too, and Magnitude removed instead, the form came back with "5.8" under Depth and "10" under Worst-hit district. Save was refused, and after "Keep mine" it said "The script has changed, so start the rehearsal again."

**2. Case changes the mark of a Turkish name, and can invent a correction.**
- Input: a bulletin gives a district as "Kadıköy", and the answer is "KADIKÖY". Likewise "ELAZIĞ" for "Elazığ", and "İZMİR" or "izmir" for "İzmir".
- Right answer: current. NOTES.md says that an answer matches "whatever its case", and README.md's limits make no exception.
- What it did: all four were never reported. A ruling can mend those, but not the next.
- If bulletin 1 gives "Kadıköy" and bulletin 2 gives "KADIKÖY", that should be a repeat, since case isn't a difference. It was published as a correction, with no question asked. A trainee who kept "Kadıköy" was outdated, and the results said that they had overlooked it.

**3. A unit is shown twice if the value already has it and ends in a digit.** No mark is affected.
- Input: a fact with the unit "€" and the value "€500", or the unit "km2" and the answer "40 km2".
- Right answer: "€500" and "40 km2", as they were written.
- What it did: the summary quoted the latest word as “€500 €”, and showed the answer as "40 km2 km2". An answer of "$500" was shown as "$500 €".

### Known gaps that could hurt a user, for the owner to decide
README.md or NOTES.md names each of these, and each was seen.
- **Wrong answers pass, and nothing flags them.** Under "Warning in force", "Inactive" is current for "Active". If a later bulletin gives "Inactive", that answer still isn't early. "Cambridge" passes for "Cam" under "Collapsed bridge", and "14, 2" for "2 dead, 14 injured" under "Dead and injured". After "2 / 14" is corrected to "14 / 2", "2 dead, 14 injured" stays current.
- **A right answer is outdated.** If "Lifted" lists "cancelled", and a later bulletin gives "Cancelled", then "Lifted" is outdated. The editor isn't asked, and no ruling can change it.
- **An early answer "needs a ruling".** In the ticket's case 1, the results say that one wording does, though its marks are right. That prompts the editor to rule on a wording that needs nothing.
- **A trainee can be told "No bulletin had said this." while the editor reads "Aired early".** That's the open question in NOTES.md. Hiding it looks right, since it would give a bulletin away.
- **Closing a drill and reopening it shows marks midway.** A trainee then goes on knowing the latest values, though the editor chose marks at the end.
- **Trainees can slow a drill's results for good, and anyone may join.** On 8 facts and 30 bulletins, answers made of the fact's name added about 0.5 s for each account. With 45 of them, the screen took 24 s to open, even after they were disabled and the drill was closed.
