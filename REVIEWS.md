# Reviews

## 2027-01-08, at e98ab8a

### What was tried
All of it ran on the built server, and the screens in Chromium.
- **Marking:** about 60 drills of hard wordings, and about 1,000 random ones with odd text. The server never panicked, and each early answer named the first summary in which it was current. Ann, Bo, Cy, Fay, and Di before her ruling, had the counts in the ticket's cases.
- **Callers:** a visitor and a trainee on editors' calls, an editor on an admin's, six saves and six rulings at once, and a restart. Nothing got through, was saved twice or was lost.
- **Screens:** 28 trainees' results, ruling while the list reorders, closing a drill during a summary, editing a bulletin while its fact is removed, and a rehearsal of the largest drill.
- **Size:** with 40 trainees giving ordinary lists on 8 facts and 30 bulletins, the results took 0.2 s.

### Bugs, worst first
**1. A rehearsal panics, or puts answers under the wrong facts, once the facts have changed.**
- Input: add the sample drill, choose Rehearsal, open bulletin 1, and type "5.8" for Magnitude without saving. Choose Script, add the fact "Deaths", go back to Rehearsal, and open bulletin 1.
- Right answer: a form with all seven fields. A rehearsal is "what a trainee sees", and going between it and the script is how a draft gets written.
- What it did: the page panicked (index out of range, site/src/summaries.stet:47), and said "Something went wrong." The form had no Deaths field, and Save was refused. A reload did the same again, until the old typing was discarded.
- With "10" typed for Depth too, and Magnitude removed instead, the form came back with "5.8" under Depth and "10" under Worst-hit district. Save was refused, and after "Keep mine" it said "The script has changed, so start the rehearsal again."

**2. Case changes the mark of a Turkish name, and can invent a correction.**
- Input: a bulletin gives a district as "Kadıköy", and the answer is "KADIKÖY". Likewise "ELAZIĞ" for "Elazığ", and "İZMİR" or "izmir" for "İzmir".
- Right answer: current. NOTES.md says that an answer matches "whatever its case", and README.md's limits make no exception.
- What it did: all four were never reported. A ruling can mend those, but not the next.
- If bulletin 1 gives "Kadıköy" and bulletin 2 gives "KADIKÖY", that should be a repeat, since case isn't a difference. It was published as a correction, with no question asked. A trainee who kept "Kadıköy" was outdated, and the results said that they had overlooked it.

**3. A unit is shown twice if the value already has it and ends in a digit.** No mark is affected.
- Input: a fact with the unit "€" and the value "€500", or the unit "km2" and the answer "40 km2".
- Right answer: "€500" and "40 km2", as they were written.
- What it did: the summary quoted the latest word as “€500 €”, and showed the answer as "40 km2 km2". An answer of "$500" was shown as "$500 €".

### Known gaps that could hurt a user, for the owner to decide
README.md or NOTES.md names each of these, and each was seen.
- **Wrong answers pass, and nothing flags them.** Under "Warning in force", "Inactive" is current for "Active". If a later bulletin gives "Inactive", that answer still isn't early. "Cambridge" passes for "Cam" under "Collapsed bridge", and "14, 2" for "2 dead, 14 injured" under "Dead and injured". After "2 / 14" is corrected to "14 / 2", "2 dead, 14 injured" stays current.
- **A right answer is outdated.** If "Lifted" lists "cancelled", and a later bulletin gives "Cancelled", then "Lifted" is outdated. The editor isn't asked, and no ruling can change it.
- **An early answer "needs a ruling".** In the ticket's case 1, the results say that one wording does, though its marks are right. That prompts the editor to rule on a wording that needs nothing.
- **A trainee can be told "No bulletin had said this." while the editor reads "Aired early".** That's the open question in NOTES.md. Hiding it looks right, since it would give a bulletin away.
- **Closing a drill and reopening it shows marks midway.** A trainee then goes on knowing the latest values, though the editor chose marks at the end.
- **Trainees can slow a drill's results for good, and anyone may join.** On 8 facts and 30 bulletins, answers made of the fact's name added about 0.5 s for each account. With 45 of them, the screen took 24 s to open, even after they were disabled and the drill was closed.

## 2027-01-08, second review, at dc3be78

### What was tried
This looked where the first review didn't, on the built server and in Chromium. No code has changed since, so its bugs are still open.
- **Accounts:** inviting a member or someone of higher rank, joining with an invited or disabled address, a disabled person's link, ADMIN_EMAIL set to an address in use, and an editor demoted with the script open. Nobody gained or kept a role wrongly.
- **Writing:** two editors in one bulletin, a bulletin removed or its drill published or deleted during an edit, Escape and reload with rows added and removed, and a session ending in a dialog. Nothing was overwritten, and the typing was kept or listed.
- **Taking a drill:** two tabs, saving offline, two trainees on one browser, and double clicks at seven screen sizes. No summary was saved twice, unread or for the wrong person.
- **Saved data:** an upgrade from the first release, a kill while eight trainees were saving, a second server on the same folder, and a journal cut short. No confirmed summary was lost, and the server refused to start on the short journal.
- **Marking:** 1,142 drills that correct, restore and repeat a value, each with 28 or more answers. No correction turned a current answer into a never reported one, and no repeat was taken for a correction.
- **Screens:** sorting the results, the longest names and values, and right-to-left text.

### Bugs, worst first
All three are small, and none changes a trainee's mark.

**1. "Start over" brings back the last rehearsal's answers, and Save is then refused.** Unlike the first review's bug 1, this needs no change to the script.
- Input: rehearse the sample. Save summary 1 with "5.8" for Magnitude, open bulletin 2, type "99" for Depth, and choose Start over. Now save summary 1 with "7.0", and open bulletin 2.
- Right answer: a form with "7.0", which can be saved. NOTES.md says that each summary starts as a copy of the last, and a rehearsal is "what a trainee sees".
- What it did: the form had "5.8" and "99", with "You typed this earlier". "5.8" wasn't in any summary of this rehearsal. Save was refused each time, with "That wasn't saved, because this has changed since you opened it", and a choice of "Keep mine" or "Use theirs", though nobody else was involved. After "Keep mine", it saved "5.8".

**2. A correction's arrow points from the new value to the old one, if they're in Arabic or Hebrew.**
- Input: bulletin 1 gives a district as "الميناء", and bulletin 2 as "المدينة". Likewise "נמל" and then "גשר". A trainee keeps the first.
- Right answer: the arrow leads from the old value to the new one, as in "5.8 → 6.1".
- What it did: in the results and the replay, the new value was on the left, and its arrow pointed at the old one. Only the line through the old value shows which was replaced. It's the drawn page that's wrong, and its text is in the right order.
- A trainee's name does the same to their lingering, in any drill. Where Bo's badge said "Bo · 2+", that of "محمد علي" had the "2" before the name and the "+" after it.

**3. A drill from the first release can be impossible to close.** This takes an odd value, so it's rare.
- Input: on the build of 17bb96c, publish a drill whose bulletins give Deaths as "___" and then "5", and have a trainee start it. Start today's build on that data, and choose Close drill. A value of "_", "´" or "ʼ" does the same.
- Right answer: it closes. NOTES.md says that an editor closes any drill, and only stops such a value from being published.
- What it did: "This drill isn't ready. Bulletin 1 gives Deaths as “___”, which reads as a blank." A started drill can't be reworded or deleted either, so it stays open to every trainee for good.

### More known gaps that could hurt a user, for the owner to decide
README.md or NOTES.md names each of these, and each was seen.
- **A blank is marked down when a bulletin gives "Unknown".** After "12" and then "Unknown" for People injured, a blank, "TBC" and "not known" are all missing, and the trainee who left it blank has fumbled the correction. Yet the form says to leave a field blank if there's nothing to report. The editor gets no advice to withdraw the fact instead, and an empty answer can't be ruled on.
- **One mailbox is enough to read ahead.** With ann@example.com already a trainee, ann+2@example.com joined under another name, saved seven empty summaries of the sample, and was given every latest value. Ann could then catch every correction without ever being early.
- **A drill from before editors were asked can still hide a correction.** After an upgrade, "2 / 14" stayed current once a bulletin had given "14 / 2". No ruling can change that, and only a copy asks the question.
