# Notes

## Open questions for the owner
- **Should an editor be able to say that a value is a correction?** Today its wording decides, and each change below is taken for a repeat. The old value then stays current and the results list no correction, against the rule that a replaced value is never current. Each follows from another of your rules, so no wording rule can mend it. The script shows "Repeats", and rewording the value or the name gets round it. A tick box would settle them all, and a warning before publishing would at least point them out.
  - *The name's words may be added or left out:* "Warning" to "Warning lifted" under "Warning issued or lifted", "Warning, advisory" to "Advisory" under "Tsunami warning", and "A7 closed, B2 open" to "A7 and B2 open" under "Roads closed".
  - *A list may be in any order:* "2 / 14" to "14 / 2" under "Dead / injured", "35.1, 39.7" to "39.7, 35.1", and "A7, A9 closed; B2 open" to "A9 closed; A7, B2 open".
  - *Spacing and punctuation make no difference:* "North and East" to "North East", "VI-" to "VI", and "I-II" to "III".
- **Is it a correction when a bulletin gives one of the value's other wordings?** It is. After "Lifted", with "cancelled" listed, a bulletin that gives "Cancelled" makes "Lifted" outdated, unless the editor lists that too. Taking it for a repeat would hide a real correction wherever a wording is loose, as from "6.1", with "6" listed, to "6".
- **May an editor list a replaced value as another wording of the new one?** It's then current, as the editor has said that the two aren't different.
- **Should a wrong answer pass if it can be read as a right one?** It does, so that no right one is marked down. "14, 2" passes for "2 dead, 14 injured", and under "Warning in force", "Inactive" passes for "Active" until a bulletin gives it. README.md lists the rest. The alternative is to make the name's words, or the spaces round them, count.
- **Should "12 injured" pass for "12 people", under "People injured"?** It doesn't, since it puts one word of the name where the value has another. An editor can give "12", or list the other wording.
- **May a trainee's browser hold the spellings before they're typed?** It's sent each value without a figure from the bulletins that they've opened. So someone who inspects the page can see which bulletin brought a new one, before their marks are due. The alternative is to ask the server as they type.
- **Should the results tell two trainees of the same name apart?** They show only the name, which anyone may choose on joining. They could show editors the email address too.

## Rules that must always hold

### Who may see and do what
- A visitor can only join, sign in or reset a password.
- A trainee sees the published drills, the bulletins that they have opened, and their own summaries and marks. They never see a draft, or anyone else's work.
- An editor writes, publishes and closes any drill, and sees every trainee's summaries. Editors know the answers, so they don't take drills.
- An editor may also invite and disable trainees.
- An admin is an editor who also gives out roles.

### Drills
- Only an editor can write or change a drill.
- Every bulletin and every on-air summary is labeled as a drill.
- A drill that anyone has started can't be reworded or deleted, so a mark never changes.
- Two differently written values count as one only if the editor said so. Case and surrounding spaces aren't differences. A drill that was published before editors were asked keeps its repeats.

### Taking a drill
- Bulletins are opened one at a time, in order. The next stays hidden until the summary of this one is saved.
- A summary is only saved by its own trainee, for the bulletin that they opened last, while the drill is open.
- Nobody can change or remove a saved summary.
- A summary belongs to the trainee who saved it, and has one answer for each of the drill's facts. Nobody has opened more bulletins than the drill has.

### Marks
- A summary is judged only against the bulletins that its trainee had opened by then. A lucky guess at a later value is *never reported*.
- Whatever a fact is called, a value that a bulletin has replaced with a different one is never marked current.
- A replaced value, in a bulletin's own words (case, spacing and punctuation aside), is outdated even if it also fits the value that stands, unless the editor gave or listed those very words for that one.
- Spacing or punctuation outside a number never turns a value that was reported into one that wasn't.
- The latest word on each fact prevails. Each field gets exactly one mark:

| Mark | The field |
|-|-|
| Current | has the value that stands, or is blank while none does |
| Outdated | has a value that a bulletin gave, and a later one corrected or withdrew |
| Missing | is blank while a value stands |
| Never reported | has a value that no bulletin so far gave for that fact |

## Other rules that a user would notice
- A value that's corrected and later restored is current again.
- An answer matches a value whatever its case, spacing and punctuation, the order of a list, or the spelling of a number ("6.10", "6,1", "twelve", "none"). Digits may be in any script. Accents and signs count, and so do spacing and punctuation in a number. A misspelling or an added word is *never reported*.
- An answer may add or leave out words of the fact's name or unit. One that puts one of those words where the value has another says something else. The same goes for whether a bulletin repeats or corrects.
- An answer that fits several released values, and is none of them in its own words, is current if one of them stands. Otherwise it's outdated, and counts as the last of them.
- "Not" can't be added or left out by itself. Nor can half of a list: from "Warning and advisory" to "Advisory" is a correction, whatever the fact is called.
- A replaced value is still outdated with words of the name around it, or with the whole name in front as a label, even if that also fits the value that stands or one of its other wordings. It's current if the added words give the value that stands, as in "North and south lanes: north".
- A word of the name inside a longer word isn't an added word, when a bulletin writes it. From "Active" to "Inactive" is a correction under "Warning in force", and so is "Tern" to "Ternbridge" under "Collapsed bridge". Once both have been given, an answer with the longer word's letters means that one.
- A vaguer repeat doesn't change a value. After "Warning issued" and then "Issued", "Advisory issued" is still something else.
- "Unknown", "not known", "unconfirmed", "not confirmed", "withdrawn", "TBC", "N/A" and a dash count as a blank, unless a bulletin gave that very value.
- An editor can list other wordings for a value. They count from that bulletin on, even if a later one repeats the value without them.
- A drill has up to 8 facts, each with a name of its own, and up to 30 bulletins. Removing a fact removes what the bulletins state about it, and leaves their text alone.
- A drill can't be published without a bulletin that sets a fact, or if one withdraws a fact that has no value or gives only punctuation as a value. A bulletin may change no fact at all.
- What an editor types in a dialog stays on their device until they save it or choose Cancel. Escape and a reload keep it.
- A published drill can go back to being a draft until someone starts it.
- Closing a drill stops everyone where they are, and shows them their marks so far, but no more bulletins. If it's reopened, they go on from there. It isn't listed for those who hadn't started.
- Anyone who can reach the site and confirm an email address may join, as a trainee.
- A trainee takes each drill once. An editor can copy the drill for a second run.
- The editor chooses when a drill's trainees see their marks: at the end, which is the default, or after each summary.
- A trainee is told from the start how many bulletins there are, and what the fields are called.
- Each summary starts as a copy of the trainee's last, and they may reread earlier bulletins. No key saves it from a field, not even Enter.
- Once a trainee has typed two letters of a name that a released bulletin gave for that fact, its spelling is offered, whether or not it's still current. When there's none to offer, nothing is shown or announced.
- A correction or a withdrawal is *caught* if that field is current in the summary of its own bulletin, *overlooked* if it's outdated, and otherwise *fumbled*.
- An overlooked fact *lingers* for as many bulletins in a row as that same old value stays in the summaries, counting the correction's own. If it outlives a second correction, both were overlooked. Going back to it later is outdated, but isn't lingering.
- A drill's results count everyone who has saved the summary in question, even if they haven't finished or have since been promoted or disabled. A fact that's still on air counts for as long as it has lingered so far.
