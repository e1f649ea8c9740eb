# Is That Still Current

This web app trains people for a broadcaster's earthquake desk, where a fact that was right ten minutes ago may since have been corrected.

An editor writes a *drill*, which is a series of invented bulletins. Each bulletin may set, correct or withdraw facts such as the magnitude. A trainee opens the bulletins one at a time, and saves a short on-air summary after each, with one field for each fact. The app marks every field, and shows the editor which corrections were overlooked, by whom, and for how many bulletins the old fact lingered.

## The four marks
A summary is judged only by the bulletins that its trainee had opened, and the latest word on each fact prevails. Suppose that bulletin 1 gives the magnitude as 5.8, and bulletin 3 corrects it to 6.1.

| Mark | What it means | In summary 3 |
|-|-|-|
| Current | The field has the value that stands. A blank is current if no value stands, or if the latest word is that it's unknown. | "6.1" |
| Outdated | The field has a value that a bulletin has since corrected or withdrawn. | "5.8" |
| Missing | The field is blank, though a known value stands. | nothing |
| Never reported | The field has a value that no bulletin so far has given for that fact. | "7.0" |

An answer needn't be in the bulletin's words, so "magnitude 6.10" is current too. A lucky "6.1" in summary 1 is never reported, and is also counted as aired *early*.

A trainee has *caught* a correction or a withdrawal if that field is current in the summary of its own bulletin. They have *overlooked* it if the field is outdated, and otherwise they have *fumbled* it.

## An example
The app is written in Stet, so you need the `stet` command, and Node 22.15 or later.

**1. Start the server.** Run this in the project's folder, and wait until it prints "Open http://127.0.0.1:8081". It adds an admin with this address and password, and saves everything in the folder data/.

    ADMIN_EMAIL=editor@example.com ADMIN_PASSWORD=earthquake-desk stet run --watch

**2. Publish the sample.** Open http://127.0.0.1:8081, and sign in with that address and password. Choose **Add the sample drill**, then **Publish**, and then **Publish it**.

**3. Join as a trainee.** Editors know the answers, so they can't take a drill. Open the same address in a private window or another browser, and choose **Create an account**. Enter the email ann@example.com, the name Ann and the password saltmarket-quay, and choose **Join**. No mail is sent, so copy the code that the server prints under "Your code to join", enter it, and choose **Join** again.

**4. Take the drill.** Choose **Start**. Then open each bulletin, make these changes, and choose **Save summary**. Each summary starts as a copy of the last, so leave the other fields alone.

| Bulletin | What to change | Ann's slip |
|-|-|-|
| 1 | Type `5.8` for Magnitude, and `10` for Depth. | |
| 2 | Type `Saltmarket` for Worst-hit district. | She leaves out the tsunami advisory. |
| 3 | Type `12` for People injured, `Tern Bridge` for Collapsed bridge, and `In effect` for Tsunami advisory. | She doesn't notice that the magnitude is now 6.1. |
| 4 | Type `Ropewalk` for Worst-hit district. | She still has 5.8. |
| 5 | Type `6.1` for Magnitude and `about 9` for People injured, and empty Collapsed bridge. | The bulletin says nine, with no "about". |
| 6 | Type `18` for Depth, `9` for People injured, and `Lifted` for Tsunami advisory. | |
| 7 | Change nothing. | |

**5. Read Ann's marks.** They appear once the last summary is saved. Of her 42 fields, 38 are current. The advisory is missing in summary 2, "5.8" is outdated in summaries 3 and 4, and "about 9" is never reported in summary 5. She caught 4 of the 6 corrections, overlooked the magnitude's, and fumbled the count of the injured. Under **Replay**, each bulletin is shown beside her summary, with the reason for each slip.

**6. Read the editor's results.** In the first window, choose **Results**. It says that 38 of 42 fields were current, that 1 of 6 corrections was overlooked, and that an old fact lingers for 2.0 bulletins on average. The first correction listed is "5.8 → 6.1", and "Ann · 2" beside it says that she kept the old value for two bulletins.

**7. Rule on a wording.** An editor can say what an answer meant, which is called a *ruling*. Choose **1 wording needs a ruling**, then **Rule** beside "about 9", and then **9 (bulletin 5)**. The results now have 39 of 42 fields current, and Ann's summary 5 says "An editor read this as 9".

To write a drill of your own, choose **New drill**, and try it with **Rehearsal** before you publish it. Where a bulletin's value reads like an earlier one, you're asked whether it's the "Same value" or a "Different value". A trainee takes each drill once, so make a copy for a second run.

Anyone who can reach the site and confirm an email address may join as a trainee. Admins make editors on the People screen, and any admin can demote or disable another. NOTES.md has the rest of the rules.

## What's proved
The compiler proves the rules in this section for every input. In short, a saved summary never changes, the calls with which a trainee takes a drill give away nothing that their unopened bulletins say, and each summary is marked by the latest word in the bulletins so far. The proofs are about the server. What the page draws is only tested, and so is comparing two texts.

These hold for every change that the server can make (src/state.stet):
- A saved summary is never changed or removed.
- A trainee's count of opened bulletins starts at one, and only goes up by one once the last one's summary is saved. A summary is of the bulletin that was opened last.
- Trainees open bulletins and save summaries only in their own name, and only while the drill is open.
- Only editors and admins change drills or rulings. Only a draft can be reworded or deleted, and a drill that anyone has started never becomes one again.
- Each drill has its script, and nobody has started a draft. Nobody has opened more bulletins than there are. A summary belongs to the trainee who saved it, has one answer for each fact, and follows the one before it with no gap.

These are also checked on every change. A new build checks all the saved data against the last line too, and won't start if it's broken. That rulings belong to a drill that exists is checked at both times, but isn't proved.

Making, changing or removing a ruling changes no summary, no script and no other drill's rulings (src/rulings.stet).

These keep the unopened bulletins hidden (src/privacy.stet):
- When a trainee lists their drills, views one, opens a bulletin or saves a summary, neither the reply nor what's saved depends on what their unopened bulletins say. They do learn how many there are. This says nothing of timing or panics.
- A ruling that names a value makes no difference to a trainee's view of a drill, until they've opened a bulletin that gives those words.
- The compiler checks that a script is only read through the few functions in src/access.stet that are listed in src/main.stet, and by the invariants. The same goes for summaries and rulings. That editors' calls refuse a trainee is only tested.

The rest is about marking, and shares one gap. **Comparing two texts is only tested:** whether they're the same words, whether an answer fits a value or is a blank, whether a value is unknown, and which values look alike. The rules below hold for whatever those comparisons decide, so they don't rule out the limits of matching below. A bulletin's "own words" are its value as the editor wrote it, and any text that marking can't tell from that.

These are about marks (src/marking.stet, src/fair_marks.stet and src/history.stet):
- Summary N is judged against just what the first N bulletins state, each answer against its own fact. Under the same rulings, its marks are the same whatever later bulletins or other summaries say.
- The latest word prevails. Given the values that it fits, an answer with no ruling is current, outdated, missing or never reported just as the table at the top says.
- The latest value is always current in the words of the last bulletin that gave it.
- A replaced value is outdated in its bulletin's own words, whatever else they fit, unless the editor gave or listed those words for the value that stands. Once a fact is withdrawn, all its values are outdated in their own words until it's given again.
- A fact that no bulletin has mentioned yet is never missing or outdated. Nor is a field missing while the latest value is unknown, whatever is ruled.

These are about repeated values (src/history.stet, src/questions.stet and src/drills.stet):
- A draft can't be published while a "Same value" question is unanswered.
- With none unanswered, two values only count as one if they're the same text, case and surrounding spaces aside, or the editor's "Same value" links them, directly or through others. In a drill that was published before its editor could be asked, matching may still take a correction for a repeat, and the old value then stays current.
- The reverse is only tested: that a real repeat isn't taken for a correction.

These are about rulings (src/ruled_marks.stet, src/fair_marks.stet and src/ruling.stet):
- A ruling only changes the marks of its own wording, for its own fact. It changes none before a bulletin has given the words that it names, and never the mark of words that a bulletin had given or listed by then.
- Otherwise a ruled wording is marked as the ruling's words would be, or as a blank would, or as never reported.
- A mark keeps the trainee's own words, and mentions a ruling just if that changed it. The value in "An editor read this as" is one that a bulletin had given by then.

These are about early answers (src/early.stet and src/sitting.stet):
- An answer is early just if it's never reported and would be current in a later summary, under the same rulings. The first such bulletin is the one named.
- For a trainee, only the bulletins that they've opened count. That an editor's replay looks in the whole script, and the Early count in the results, are only tested.

These are about replays and corrections (src/sitting.stet and src/corrections.stet):
- Each opened bulletin comes with its own summary, and with that summary's marks and early answers just when they're due. Reading the summaries from the store in order is only tested, and so is that nothing else in a reply gives a mark away sooner.
- A correction is overlooked just if its field is outdated in that bulletin's summary. The old fact lingers for as long as the field stays outdated by the same bulletin. Finding the corrections, their fields' marks and that bulletin is only tested.

## What's only tested
Tests try these on examples and on generated cases, so a rare input could still break one.
- No other call shows a trainee a later bulletin, and none shows a draft, a mark that isn't due, or someone else's summary. For all but drafts, the tests change just that secret and compare the replies. The spellings on offer do show values from the bulletins that they have opened. With marks after each summary, their browser also holds which answers were early for a bulletin as soon as they open it, though the page only shows that in the replay.
- What's allowed succeeds, including through races, lost replies, crashes and restarts.
- The editor's choices are saved, and kept through edits and copies. Nothing else is asked, "Same value" makes a repeat, and "Different value" is refused where no answer could tell the two apart. On generated drills, the marks are compared with what the editor meant.
- The list of wordings and its counts are right, the right rulings are refused, and an editor whose screen is behind is told. The marks use the rulings that were saved, so removing one restores them. Rulings go with a copy and are dropped from a draft, though the choice of which to drop is proved.
- The choices and rulings that an earlier release saved are converted.
- A trainee sees no sign of a ruling before their marks are due, or of how someone else spelled its wording.
- Adding words of a fact's name doesn't make a replaced value current, and spacing, punctuation outside a number and a unit don't change a mark. The generated cases for the first include values and words that are part of one another, other wordings, units, and answers with the name added. The known exceptions are the first of the limits below, and added words that make a longer list which a bulletin gave.
- A longer list in another order isn't marked as the value that it replaced. This is tried on generated names, lists and orders.
- Case changes no mark and makes no correction. This is tried on every letter that has a case, and on generated words.
- Matching's work grows no faster than an answer that repeats the fact's name.
- The corrections are found, as is the bulletin that replaced an answer, and the totals in the results are right. On generated drills, classes and rulings, the server's replies are compared with a plain model, src/notepad.tests.
- Editors are shown the addresses of trainees who share a name, and a trainee can't tell when their namesake starts a drill.
- The rest of the proofreading of drafts, the accounts and everything on the page have tests too. One of them, src/readme.tests, follows the example above.

To run the proofs and the tests, use `stet prove --thorough` and then `stet test --thorough --scripts`, which needs Chromium and Python 3.

## Limits of matching
Where no simple rule can settle a wording, this is what the app does. If that makes a bulletin's value look like an earlier one, the editor is asked. If it gives a trainee's answer the wrong mark, an editor can rule on it, as the next section says.
- **"Different value" only settles the two bulletins' own words.** Any other answer that fits both is current while either stands. So after "2 / 14" and then "14 / 2", "2 and 14", "2 dead, 14 injured" and "Dead / injured: 2 / 14" are current. So is a wording that was listed for the old value, if it fits the new one.
- **Own words are read without their spacing and punctuation.** So "I-II" and "III" can't be different values, and one has to be reworded. And after "North East" and then "North and East", a different value, "North & East" is taken for the old one.
- **The editor is only asked about values that look alike.** Any others are different, so after "Lifted", a bulletin's "Cancelled" corrects it. To keep both current, list one for the other.
- **A drill that was published before editors were asked** takes values that look alike for a repeat, even "2 / 14" and then "14 / 2", so the old one stays current. The same goes for values that only look alike since ı and İ became i, such as "Kadıköy" and "KADIKÖY district". No ruling can change that, so copy the drill to choose.
- **A dash** that touches a letter joins words. Otherwise it's a sign if it touches a figure, and a range between two. So "magnitude-6.1" and "- 6.1" are 6.1, "A -7" isn't "A-7", "5-intensity" isn't "5-", and "A-" is "A".
- **A mark between two digits** is part of the number, so "7/9" and "7,9" aren't lists. Symbols such as +, =, > and % count anywhere, though a %, a ‰, a ° or a lone currency in the fact's name or unit is like its words.
- **The letters i, I, ı and İ are one,** since a text can't show whether it's Turkish. So "kır" passes for "kir", and they can't be different values. Other accents still count, so "Kadikoy" isn't "Kadıköy", and nor is "ΑΘΗΝΑ" "Αθήνα".
- **Only six phrases say that a value is unknown,** and so make a blank current: "Unknown", "not known", "unconfirmed", "not confirmed", "TBC" and "N/A". While any other stands, such as "Not yet known", "Withdrawn" or a dash, a blank is missing, even if one of the six is listed as another wording. Give one of the six as the value, or withdraw the fact.
- **Only whole numbers below 100 may be spelled out,** so "two hundred" isn't "200". Two in a row may be read as one, so "twenty-five" passes for "20 dead, 5 injured" under "Dead and injured". A raised digit is read as a plain one, so "km²" is "km2", and "10³" is "103".
- **An answer's letters are run together.** Under "Collapsed bridge", "Cambridge" passes for "Cam" until a bulletin gives it. "North East" passes for the list "North and East", until a bulletin gives it as a different value.
- **Only the editor's value is split into words and items.** "Tern" doesn't pass for "Ternbridge". A value can be reordered only where it has "and", "&", a comma, a semicolon, a slash or a bar.
- **The app doesn't know what a name's words mean.** Two of them differ if they take the same place, so under "People injured", "12 injured" isn't "12 people". In different places they differ only if they're on each side of an "and", an "or" or a separator in the name, or label different items of the value. A number in a name or a unit may only be added with the whole of it, and only left out with the whole of it, after a figure.
- **A list that has a word of the name beside a link** is only safe from being halved if it uses "and", "&" or a slash. If that half has other words, or the list has a number, the rest still passes for the list until a bulletin gives it as a value. So under "Tsunami warning", "Advisory issued" can pass for "Advisory and warning issued", as "Tern, Cam" does for "Tern Bridge and Cam" under "Bridge".
- **A list whose items share words** may only be turned round if it has two items, and the words on both sides of its link are in the fact's name. So under "Power and water", "Water and power off" is "Power and water off". Any other order that doesn't fit is never reported, as "Water, gas and power off" is for "Power, gas and water off", and the editor is asked to rule. The exception is an answer that's also the whole name and then a shorter value, so under "Tsunami warning", "Tsunami warning & advisory issued" counts as "Advisory issued". A bulletin that turns such a list round corrects it.
- **A value that's only words of the name** is also fitted by an answer that repeats the whole name. Under "Warning or advisory", that name followed by "warning" passes for "Advisory", until a bulletin gives "Warning".
- **An answer that leaves out the labels** isn't read by its order, so "14, 2" passes for "2 dead, 14 injured".
- **One comparison stops after 2,000 steps,** and then doesn't match. That takes a long list of nearly equal items, or of the name's own words. A drill of the largest size that's full of those takes seconds to open or publish, and other saves wait while it's published, or while a question about it is answered. In one that isn't, the slowest answers that we've found add about a second to its results for each trainee who gives them.

## Rulings and those limits
- **A ruling overrides matching in either direction.** It can credit "M5.8" or "two hundred", which fit nothing. It can also settle "2 dead, 14 injured", which fits two values, or reject "Cambridge", which passes for "Cam". Only a wording that's never reported is flagged as needing one, so look down the rest of the list for answers that pass wrongly.
- **It's for one wording.** That covers case, spacing, punctuation and "5.80" for "5.8", but nothing else that matching allows. So a ruling on "M5.8" leaves "magnitude M5.8" alone, and one on "about 12" leaves "about twelve".
- **It can't part answers that marking can't tell apart,** such as "I-II" and "III", or "A-" and "A". They're one wording, and it's shown as just one of them was written.
- **It can't change the mark of a bulletin's own words,** or of a wording that one listed, from that bulletin on. So "North & East" above stays outdated. Nor can it change which bulletins are repeats.
- **A wording has one ruling for the whole drill.** If "Issued" meant the warning in one summary and the advisory in another, leave it to matching.

## Other limits
- **Closing a drill and reopening it shows trainees their marks midway.** They then go on knowing the latest values, even if the editor chose marks at the end.
- **Nothing stops a trainee from reading ahead with a second account,** unless you make joining invitation only in share/joining.stet.
- **Right-to-left text is drawn wrongly in two places.** Between Arabic or Hebrew values, a correction's arrow points at the old one, so go by which is struck out. And a trainee's Arabic name splits the "2+" on their badge in the results.
- **A drill from the first release that gives a value such as "___" can't be closed.** Such a value now reads as a blank, and a drill that has been started can't be reworded or deleted, so it stays open.

## Page parts
It uses Stet's look, data_table, sortable, combobox, dialog, menus, tabs, toasts, tooltips, relative_time, avatar and icons. Script, Rehearsal, Results and Wordings are links and not tabs, since each has its own address. A corrected value is struck out by hand, since diff_view compares documents and code. There are no shortcuts, since the one frequent action can't be undone, and no panes, since a bulletin and its summary have to stack on a phone.

## Putting it online
Stet's pages are experimental.

For a hosting service, run `stet release --verify --target x86_64-linux-gnu` and then `stet deploy docker`, which adds a Dockerfile and out/backup. Ship everything in out/, and give it these settings. `stet doc DEPLOY BACKUPS` has the rest.
- HOST=0.0.0.0 serves other machines, and PORT is 8080 by default. HOSTS lists the names that people call it by, separated by commas, such as notes.example.com or a router's nas.lan or nas.fritz.box. The server refuses any other, apart from an address or a local name such as localhost.
- STET_BEHIND_PROXY=https says that a proxy in front of it handles TLS. With no proxy, as on a local network, set it to `none`. Passwords and cookies then travel unencrypted.
- DATA is the folder that it saves in, which has to be on a disk that lasts. After the first start, set DATA_THERE=1, so that it won't start empty if that disk is missing. Back it up with `out/backup --from FOLDER --to NEW_FOLDER`, and never with cp.
- Take a backup before you upgrade from a release that told ı and İ from i. Its choices and rulings are converted, and it won't start on the converted data. Where two rulings are now on one wording, or two choices are about one pair of texts, only the last is kept.
- ADMIN_EMAIL and ADMIN_PASSWORD add an admin. Use an address that's yours, since its mail can reset the password. If no admin can sign in, a new address adds another.
- SMTP is the mail relay's HOST:PORT, and SMTP_LOGIN is user:password@HOST if it needs a login. MAIL_FROM is the sender's address, and SITE_URL is where a mail's links lead.
