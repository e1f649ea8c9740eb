# Notes

## Open questions for the owner
- **In a drill that was published while ı and İ still differed from i, is "KADIKÖY district" after "Kadıköy" a repeat?** Such values only look alike now, so the editor was never asked, and can't be once the drill is published. They're taken for a repeat, as in any drill that was published before editors were asked, since otherwise case would still make a correction. If a correction was meant, it's lost, and only a copy asks.

## Rules that must always hold

### Who may see and do what
- A visitor can only join, sign in or reset a password.
- A trainee sees the published drills, the bulletins that they have opened, and their own summaries and marks. They never see a draft, or anyone else's work.
- An editor writes, publishes and closes any drill, and sees every trainee's summaries. Editors know the answers, so they don't take drills.
- Only an editor sees a drill's wordings and rulings, or makes, changes or removes a ruling.
- An editor may also invite and disable trainees.
- An admin is an editor who also gives out roles.

### Drills
- Only an editor can write or change a drill.
- Every bulletin and every on-air summary is labeled as a drill.
- Nothing typed in one rehearsal appears in another, however the first one ended.
- A drill that anyone has started can't be reworded or deleted, so a mark changes only by a ruling.
- Two differently written values count as one only if the editor said so. Case and surrounding spaces aren't differences. In a drill that was published before its editor could be asked about two values that look alike, they're a repeat.

### Taking a drill
- Bulletins are opened one at a time, in order. The next stays hidden until the summary of this one is saved.
- A summary is only saved by its own trainee, for the bulletin that they opened last, while the drill is open.
- Nobody can change or remove a saved summary.
- A trainee's own unsaved typing outlasts a reload.
- A summary belongs to the trainee who saved it, and has one answer for each of the drill's facts. Nobody has opened more bulletins than the drill has.

### Marks
- A summary is judged only against the bulletins that its trainee had opened by then. A lucky guess at a later value is *never reported*, unless an editor rules that it meant something else.
- Whatever a fact is called, a replaced value is never current in a bulletin's own words (case, spacing and punctuation aside), unless the editor gave or listed those very words for the value that stands. It's outdated, even if it also fits that one, and in old drills too.
- Case alone never changes a mark, or makes a correction. Wherever case makes no difference, i, I, ı and İ are one letter.
- Spacing or punctuation outside a number never turns a value that was reported into one that wasn't.
- The latest word on each fact prevails. Each field gets exactly one mark, for what it says or is ruled to mean:

| Mark | The field |
|-|-|
| Current | has the value that stands, or is blank while none does or while that value is *unknown* |
| Outdated | has a value that a bulletin gave, and a later one corrected or withdrew |
| Missing | is blank while any other value stands |
| Never reported | has a value that no bulletin so far gave for that fact |

A value is *unknown* if it's "Unknown", "not known", "unconfirmed", "not confirmed", "TBC" or "N/A", matched as answers are. It's still a value, so a bulletin that gives it may be a correction, and its own words are outdated once it's replaced, even by another of these.

### Early answers
- An answer is *early* just if it's marked never reported, and the same answer to that fact would be current in the summary of a later bulletin, counting listed wordings and rulings. The bulletin that's named is the first such one.
- An early answer is still never reported. Being early changes no mark, outcome of a correction, lingering or other total.
- A trainee can't tell that an answer is early until they have opened the bulletin that's named, and their marks are due.

### Rulings
- A ruling never credits or gives away a value before its bulletin. Until a trainee has opened that bulletin, they can't tell the ruling from none at all.
- A ruling changes only its own wording's marks, in its own fact and drill, and never the mark of words that a bulletin had given or listed by then. Removing it restores every mark exactly.
- No ruling changes a saved summary or a script, or shows a trainee anyone else's words.
- An editor who acts on a ruling that someone has since made, changed or removed is told, and nothing is overwritten.

## Other rules that a user would notice
- A value that's corrected and later restored is current again.
- An answer matches a value whatever its case, spacing and punctuation, the order of a list, or the spelling of a number ("6.10", "6,1", "twelve", "none"). Digits may be in any script. Accents and signs count, and so do spacing and punctuation in a number. A misspelling or an added word is *never reported*. A wrong answer that can be read as a right one passes.
- An answer may add or leave out words of the fact's name or unit. One that puts one of those words where the value has another says something else. The same goes for whether a bulletin is taken for an earlier value.
- Where a bulletin is taken for an earlier value of its fact, even one that has been corrected or withdrawn, and no bulletin gave that value in the same text, the script screen asks "Same value" or "Different value". A draft can't be published until every question is answered. Until then the value is a repeat, in the script and in a rehearsal.
- A different value is a new one like any other, so it may raise a question about a still earlier one. If the earlier value has several wordings, the editor is asked about just one, and the answer goes for the whole value.
- "Different value" is refused if no answer could tell the two apart, as with "I-II" and "III", or "6.1" and "6.10".
- A choice is about two texts of one fact, in either order. It can be changed while the drill is a draft, outlasts any edit that leaves both texts in it, and goes with a copy. A drill that was published before editors were asked only asks if it's copied, or made a draft again.
- An answer that fits several released values, and is none of them in its own words, is current if one of them stands. Otherwise it's outdated, and counts as the last of them.
- "Not" can't be added or left out by itself. Nor can half of a list: from "Warning and advisory" to "Advisory" is a correction, whatever the fact is called.
- A replaced value is still outdated with words of the name around it, or with the whole name in front as a label, even if that also fits the value that stands or one of its other wordings. It's current if the added words give the value that stands, as in "North and south lanes: north", or if it fits that value and only the editor's "Different value" sets the two apart.
- An answer that has all of a longer list that a bulletin gave, in an order that doesn't fit it, isn't taken for a part of that list with words of the name around it. It counts as the list if it only swaps two words of the name that share the rest, as "Water and power off" does under "Power and water". Otherwise it's *never reported*.
- A word of the name inside a longer word isn't an added word, when a bulletin writes it. From "Active" to "Inactive" is a correction under "Warning in force", and so is "Tern" to "Ternbridge" under "Collapsed bridge". Once both have been given, an answer with the longer word's letters means that one.
- A vaguer repeat doesn't change a value. After "Warning issued" and then "Issued", "Advisory issued" is still something else.
- "Unknown", "not known", "unconfirmed", "not confirmed", "withdrawn", "TBC", "N/A" and a dash count as a blank, unless a bulletin gave that very value.
- An editor can list other wordings for a value. They count from that bulletin on, even if a later one repeats the value without them. A bulletin that gives one of them as its value is a correction. A replaced value may be listed for the new one, and is then current.
- A drill has up to 8 facts, each with a name of its own, and up to 30 bulletins. Removing a fact removes what the bulletins state about it, and leaves their text alone.
- A drill can't be published without a bulletin that sets a fact, or if one withdraws a fact that has no value or gives only punctuation as a value. A bulletin may change no fact at all.
- What an editor types in a dialog stays on their device until they save it or choose Cancel. Escape and a reload keep it.
- A rehearsal ends at Start over, a reload, leaving its screen or any change to the drill. Each tab has its own.
- A published drill can go back to being a draft until someone starts it.
- Closing a drill stops everyone where they are, and shows them their marks so far, but no more bulletins. If it's reopened, they go on from there. It isn't listed for those who hadn't started.
- Anyone who can reach the site and confirm an email address may join, as a trainee.
- A trainee takes each drill once. An editor can copy the drill for a second run.
- The editor chooses when a drill's trainees see their marks: at the end, which is the default, or after each summary.
- A trainee is told from the start how many bulletins there are, and what the fields are called.
- Each summary starts as a copy of the trainee's last, and they may reread earlier bulletins. No key saves it from a field, not even Enter.
- Once a trainee has typed two letters of a name that a released bulletin gave for that fact, its spelling is offered, whether or not it's still current. When there's none to offer, nothing is shown or announced. Their browser holds those spellings before they're typed.
- A fact's unit is only added to a bare number or range, such as "10", "-0.5" or "10-15". Any other value or answer is shown as it was written, even "10 to 15".
- A correction or a withdrawal is *caught* if that field is current in the summary of its own bulletin, *overlooked* if it's outdated, and otherwise *fumbled*.
- An overlooked fact *lingers* for as many bulletins in a row as that same old value stays in the summaries, counting the correction's own. If it outlives a second correction, both were overlooked. Going back to it later is outdated, but isn't lingering.
- Wherever a drill's results name a trainee, the editor sees their email address too if someone else who started that drill has the same name, case and spacing aside. Trainees don't.
- A drill's results count everyone who has saved the summary in question, even if they haven't finished or have since been promoted or disabled. A fact that's still on air counts for as long as it has lingered so far.
- A *wording* is all the answers to one fact that marking can't tell apart, such as "M5.8" and "m 5.8". The Wordings screen lists those in saved summaries, with their summaries, trainees and marks. It doesn't count an answer that's empty or only punctuation, or in words that a bulletin had given or listed for that fact by that summary. A dash or "unknown" is listed.
- A wording *needs a ruling* if it has none and is never reported somewhere. Under each fact those come first, and then the rest, each with the most summaries first. The results say how many need one.
- An editor may rule that a listed wording is Blank, is Never reported, or means one of its fact's values. Each value is offered once, in the words and with the number of the bulletin that first gave it. Any other ruling is refused. Any editor may change or remove a ruling, in an open drill, a closed one or a draft, and the screen shows who made it and when.
- Where an earlier release saved two rulings on what's now one wording, or two choices about what's now one pair of texts, only the last stands.
- If a ruling is made and removed again while an editor's screen is behind, that editor may still rule, since what they saw is what stands.
- A ruled wording is marked as the ruling's words would be in the same summary, or as a blank would, or as never reported. That goes for every trainee, for summaries saved before or after, and in rehearsal. Corrections, lingering and totals follow.
- A summary is marked as if there were no ruling if no bulletin up to it has given the words that the ruling names, or if one has given or listed the trainee's own words. Here too, words are the same if marking can't tell them apart.
- Where a ruling changed a mark, or which old value an outdated answer counts as, the summary says so once its marks are due, as in "An editor read this as 5.8". Trainees see no other sign of rulings, except in which answers are early.
- A copy of a drill starts with its rulings, with their editors and times, and lists them even if no summary has them. From then on the two are independent. An edit to a draft drops a ruling for good if it removes the fact, or leaves no bulletin giving the words that the ruling names.
- Beside its mark, an early answer says "Aired early. No bulletin said this until bulletin 3." in place of "No bulletin had said this.", and then gives the latest word. This follows the rulings, but adds no "An editor read this as".
- An editor's replay and results find early answers in the whole script, however far the trainee has got. A rehearsal shows what a trainee would see, so it only looks in the bulletins opened so far.
- The Trainees table counts each trainee's early answers, one for each field of each saved summary. They're also counted under Never reported.
