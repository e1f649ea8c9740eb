# Notes

## Open questions for the owner
There are none.

## Rules that must always hold

### Who may see and do what
- A visitor can only join, sign in or reset a password.
- A trainee sees the published drills, the bulletins that they have opened, and their own summaries and marks. They never see a draft, or anyone else's work.
- Only an editor writes, changes, publishes or closes a drill, sees its wordings and rulings, or makes, changes or removes a ruling. Any editor may do so for any drill.
- An editor also sees every trainee's summaries, and may invite and disable trainees. Editors know the answers, so they don't take drills.
- An admin is an editor who also gives out roles.

### Drills
- Every bulletin and every on-air summary is labeled as a drill.
- Nothing typed in one rehearsal appears in another. Each tab has its own, which ends at Start over, a reload, leaving its screen or any change to the drill.
- A published drill can go back to being a draft until someone starts it. From then on it can't be reworded or deleted, so a mark changes only by a ruling.
- Two differently written values count as one only if the editor said so. Case and surrounding spaces aren't differences. The exception is a drill that was published before its editor could be asked about two values that look alike. There they're a repeat, and the editor is only asked if it's copied, or made a draft again.

### Taking a drill
- Bulletins are opened one at a time, in order, and no more than the drill has. The next stays hidden until the summary of this one is saved.
- A summary belongs to the trainee who saved it, and has one answer for each of the drill's facts. They can only save it for the bulletin that they opened last, while the drill is open.
- A trainee's unsaved typing outlasts a reload. Once a summary is saved, nobody can change or remove it.

### Marks
- A summary is judged only against the bulletins that its trainee had opened by then. A lucky guess at a later value is *never reported*, unless an editor rules that it meant something else.
- The latest word on each fact prevails, even if it restores an earlier value. Each field gets exactly one mark, for what it says or is ruled to mean:

| Mark | The field |
|-|-|
| Current | has the value that stands, or is blank while none does or while that value is *unknown* |
| Outdated | has a value that a bulletin gave, and a later one corrected or withdrew |
| Missing | is blank while any other value stands |
| Never reported | has a value that no bulletin so far gave for that fact |

- Six phrases say that nothing is known: "Unknown", "not known", "unconfirmed", "not confirmed", "TBC" and "N/A", matched as answers are. An answer that's one of them, "withdrawn" or a dash counts as a blank, unless a bulletin gave that very value. A value that's one of them is *unknown*. It's a value like any other, so it may be a correction, and its own words are outdated once it's replaced, even by another of the six.
- In any drill, and whatever a fact is called, a replaced value is outdated in a bulletin's own words (case, spacing and punctuation aside), even if those also fit the value that stands. They're only current if the editor gave or listed those very words for that value.
- Case alone never changes a mark, or makes a correction. Wherever case makes no difference, i, I, ı and İ are one letter.
- Spacing or punctuation outside a number never turns a value that was reported into one that wasn't.

### Early answers
- An answer is *early* just if it's marked never reported, and the same answer to that fact would be current in the summary of a later bulletin, counting listed wordings and rulings. The bulletin that's named is the first such one. The answer counts as never reported in every outcome and total.
- A trainee can't tell that an answer is early until they have opened the bulletin that's named, and their marks are due.

### Rulings
- A ruling changes only its own wording's marks, in its own fact and drill, and removing it restores every mark exactly. It never changes a script, or shows a trainee anyone else's words.
- A summary is marked as if there were no ruling if a bulletin up to it has given or listed the trainee's own words, or if none has yet given the words that the ruling names. Words are the same if marking can't tell them apart. Until a trainee has opened a bulletin that gives the ruling's words, they can't tell the ruling from none at all.
- An editor who acts on a ruling, or on the lack of one, is told if that's no longer what stands, and nothing is overwritten. If it was made and removed again in the meantime, they may still rule.

## Other rules that a user would notice

### Writing a drill
- A drill has up to 8 facts, each with a name of its own, and up to 30 bulletins. Removing a fact removes what the bulletins state about it, and leaves their text alone.
- A drill can't be published without a bulletin that sets a fact, or if one withdraws a fact that has no value or gives only punctuation as a value. A bulletin may change no fact at all.
- An editor can list other wordings for a value, even a value that it replaced. They count from that bulletin on, even if a later one repeats the value without them. A bulletin that gives one of them as its value is a correction.
- Where a bulletin is taken for an earlier value of its fact, even one that has been corrected or withdrawn, and no bulletin gave that value in the same text, the script screen asks "Same value" or "Different value". A draft can't be published until every question is answered. Until then the value is a repeat, in the script and in a rehearsal.
- If the earlier value has several wordings, the editor is asked about just one, and the answer goes for the whole value. A different value is a new one like any other, so it may raise a question about a still earlier one. "Different value" is refused if no answer could tell the two apart, as with "6.1" and "6.10".
- A choice is about two texts of one fact, in either order. It can be changed while the drill is a draft, and outlasts any edit that leaves both texts in it.
- A copy of a drill has its title followed by " (copy)", or the same title if that would be over 80 characters. It starts with the drill's choices and rulings, with their editors and times, and lists those rulings even if no summary has them. From then on the two are independent.
- What an editor types in a dialog stays on their device until they save it or choose Cancel. Escape and a reload keep it.

### Taking a drill
- A trainee is told from the start how many bulletins there are, and what the fields are called.
- The editor chooses when a drill's trainees see their marks: at the end, which is the default, or after each summary.
- Each summary starts as a copy of the trainee's last, and they may reread earlier bulletins. No key saves it from a field, not even Enter.
- Once a trainee has typed two letters of a value that a released bulletin gave for that fact, its spelling is offered, whether or not it's still current. A value with a digit is never offered. When there's none to offer, nothing is shown or announced. Their browser holds those spellings before they're typed.
- Closing a drill stops everyone where they are, and shows them their marks so far, but no more bulletins. If it's reopened, they go on from there. It isn't listed for those who hadn't started.
- A fact's unit is only added to a bare number or range, such as "10", "-0.5" or "10-15". Any other value or answer is shown as it was written, even "10 to 15".

### Matching an answer
- An answer matches a value whatever its case, spacing and punctuation, the order of a list, or the spelling of a number ("6.10", "6,1", "twelve", "none"). Digits may be in any script. Accents and signs count, and so do spacing and punctuation in a number. A misspelling or an added word is *never reported*. A wrong answer that can be read as a right one passes.
- An answer may add or leave out words of the fact's name or unit. One that puts one of those words where the value has another says something else. The same goes for whether a bulletin is taken for an earlier value.
- "Not" can't be added or left out by itself. Nor can half of a list: from "Warning and advisory" to "Advisory" is a correction, whatever the fact is called. An answer that has all of a longer list that a bulletin gave, in any order, isn't taken for a part of that list with words of the name around it.
- A word of the name inside a longer word isn't an added word, when a bulletin writes it. From "Active" to "Inactive" is a correction under "Warning in force", and so is "Tern" to "Ternbridge" under "Collapsed bridge". Once both have been given, an answer with the longer word's letters means that one.
- A vaguer repeat doesn't change a value. After "Warning issued" and then "Issued", "Advisory issued" is still something else.
- An answer that fits several released values, and is none of them in its own words, is current if one of them stands. Otherwise it's outdated, and counts as the last of them.
- A replaced value is still outdated with words of the name around it, or with the whole name in front as a label, even if that also fits the value that stands or one of its other wordings. It's current if the added words give the value that stands, as in "North and south lanes: north", or if it fits that value and only the editor's "Different value" sets the two apart.

### Results and replays
- An overlooked fact *lingers* for as many bulletins in a row as that same old value stays in the summaries, counting the correction's own. If it outlives a second correction, both were overlooked. Going back to it later is outdated, but isn't lingering. One that's still on air counts for as long as it has lingered so far.
- A drill's results count everyone who has saved the summary in question, even if they haven't finished or have since been promoted or disabled.
- Wherever a drill's results name a trainee, the editor sees their email address too if someone else who started that drill has the same name, case and spacing aside. Trainees don't.
- A replay opens at the first summary that has a field which isn't current.
- Beside its mark, an early answer says "Aired early. No bulletin said this until bulletin 3." in place of "No bulletin had said this.", and then gives the latest word. The Trainees table counts one for each such field of each saved summary.
- An editor's replay and results find early answers in the whole script, however far the trainee has got. A rehearsal shows what a trainee would see, so it only looks in the bulletins opened so far.

### Wordings and rulings
- A *wording* is all the answers to one fact that marking can't tell apart, such as "M5.8" and "m 5.8". The Wordings screen lists those in saved summaries, with their summaries, trainees and marks. It doesn't count an answer that's empty or only punctuation, or in words that a bulletin had given or listed for that fact by that summary. A dash or "unknown" is listed.
- A wording *needs a ruling* if it has none and is never reported somewhere, even if it's only early. Under each fact those come first, and then the rest, each with the most summaries first. Ties are in the order of their letters, case aside. The results say how many need one.
- An editor may rule that a listed wording is Blank, is Never reported, or means one of its fact's values. Each value is offered once, in the words and with the number of the bulletin that first gave it. Any other ruling is refused. A ruling can be changed or removed in an open drill, a closed one or a draft, and the screen shows who made it and when.
- A ruled wording is marked as the ruling's words would be in the same summary, or as a blank would, or as never reported. That goes for every trainee, for summaries saved before or after, and in rehearsal. Corrections, lingering and totals follow.
- Where a ruling changed a mark, or which old value an outdated answer counts as, the summary says so once its marks are due, as in "An editor read this as 5.8". Trainees see no other sign of rulings, except in which answers are early.
- An edit to a draft drops a ruling for good if it removes the fact, or leaves no bulletin giving the words that the ruling names.
