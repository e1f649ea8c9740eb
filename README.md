# Is That Still Current

Drills for a broadcaster's earthquake desk. An editor writes invented bulletins that set, correct and withdraw facts, and says whether a value that reads like an earlier one is the same. Trainees open them one at a time, save an on-air summary after each, and have every field marked current, outdated, missing or never reported. The editor sees which corrections were overlooked, by whom, and for how many bulletins the old fact lingered. They also see who aired an answer early, before the bulletin that says it. On a drill's Wordings screen, they can rule on what a trainee's wording meant, and the marks follow. NOTES.md has the rules.

## Starting it
It's written in Stet, and needs Node 22.15 or later.

    ADMIN_EMAIL=you@example.com ADMIN_PASSWORD=… stet run --watch

Sign in at http://127.0.0.1:8081, choose **Add the sample drill**, and rehearse or publish it. To be a trainee, create an account in another browser. The code that would be mailed is printed. Admins make editors on the People screen, and any admin can demote or disable another.

To check it, run `stet prove --thorough` and `stet test --thorough --scripts`, which needs Chromium and Python 3. Run `stet accept` after changing a saved type.

## Limits of matching
Where no simple rule can settle a wording, this is what the app does. If that makes a bulletin's value look like an earlier one, the editor is asked. If it gives a trainee's answer the wrong mark, an editor can rule on it, as the next section says.
- **"Different value" only settles the two bulletins' own words.** Any other answer that fits both is current while either stands. So after "2 / 14" and then "14 / 2", "2 and 14", "2 dead, 14 injured" and "Dead / injured: 2 / 14" are current. So is a wording that was listed for the old value, if it fits the new one.
- **Own words are read without their spacing and punctuation.** So "I-II" and "III" can't be different values, and one has to be reworded. And after "North East" and then "North and East", a different value, "North & East" is taken for the old one.
- **The editor is only asked about values that look alike.** Any others are different, so after "Lifted", a bulletin's "Cancelled" corrects it. To keep both current, list one for the other.
- **A drill that was published before editors were asked** keeps its repeats, even "2 / 14" to "14 / 2". The same goes for values that only look alike since ı and İ became i, such as "Kadıköy" and "KADIKÖY district". Copy it to choose.
- **A dash** that touches a letter joins words. Otherwise it's a sign if it touches a figure, and a range between two. So "magnitude-6.1" and "- 6.1" are 6.1, "A -7" isn't "A-7", "5-intensity" isn't "5-", and "A-" is "A".
- **A mark between two digits** is part of the number, so "7/9" and "7,9" aren't lists. Symbols such as +, =, > and % count anywhere, though a %, a ‰, a ° or a lone currency in the fact's name or unit is like its words.
- **The letters i, I, ı and İ are one,** since a text can't show whether it's Turkish. So "kır" passes for "kir", and they can't be different values. Other accents still count, so "Kadikoy" isn't "Kadıköy", and nor is "ΑΘΗΝΑ" "Αθήνα".
- **Only six phrases say that a value is unknown,** and so make a blank current: "Unknown", "not known", "unconfirmed", "not confirmed", "TBC" and "N/A". While any other stands, such as "Not yet known", "Withdrawn" or a dash, a blank is missing, even if one of the six is listed as another wording. Give one of the six as the value, or withdraw the fact.
- **Only whole numbers below 100 may be spelled out,** so "two hundred" isn't "200". Two in a row may be read as one, so "twenty-five" passes for "20 dead, 5 injured" under "Dead and injured". A raised digit is read as a plain one, so "km²" is "km2", and "10³" is "103".
- **An answer's letters are run together.** Under "Collapsed bridge", "Cambridge" passes for "Cam" until a bulletin gives it. "North East" passes for the list "North and East", until a bulletin gives it as a different value.
- **Only the editor's value is split into words and items.** "Tern" doesn't pass for "Ternbridge". A value can be reordered only where it has "and", "&", a comma, a semicolon, a slash or a bar.
- **The app doesn't know what a name's words mean.** Two of them differ if they take the same place, so under "People injured", "12 injured" isn't "12 people". In different places they differ only if they're on each side of an "and", an "or" or a separator in the name, or label different items of the value. A number in a name or a unit may only be added with the whole of it, and only left out with the whole of it, after a figure.
- **A list that has a word of the name beside a link** is only safe from being halved if it uses "and", "&" or a slash. If that half has other words, or the list has a number, the rest still passes for the list until a bulletin gives it as a value. So under "Tsunami warning", "Advisory issued" can pass for "Advisory and warning issued", as "Tern, Cam" does for "Tern Bridge and Cam" under "Bridge".
- **A list whose items share words** may only be turned round if it has two items, and the words on both sides of its link are in the fact's name. So under "Power and water", "Water and power off" is "Power and water off". Any other order that doesn't fit is never reported, as "Water, gas and power off" is for "Power, gas and water off", and the editor is asked to rule. The exception is an answer that's also the whole name and then a shorter value, so under "Tsunami warning", "Tsunami warning & advisory issued" counts as "Advisory issued". A bulletin that turns such a list round corrects it.
- **A value that's only words of the name** is also fitted by an answer that repeats the whole name. Under "Warning or advisory", that name followed by "warning" passes for "Advisory", until a bulletin gives "Warning".
- **An answer that leaves out the labels** isn't read by its order, so "14, 2" passes for "2 dead, 14 injured".
- **One comparison stops after 2,000 steps,** and then doesn't match. That takes a long list of nearly equal items, or of the name's own words. A drill of the largest size that's full of those takes seconds to open or publish, and other saves wait while it's published, or while a question about it is answered. In one that isn't, the slowest answers that we've found add about a second to its results for each trainee who gives them.

## Rulings and those limits
- **A ruling overrides matching in either direction.** It can credit "M5.8" or "two hundred", which fit nothing. It can also settle "2 dead, 14 injured", which fits two values, or reject "Cambridge", which passes for "Cam". Only a wording that's never reported is flagged as needing one, so look down the rest of the list for answers that pass wrongly.
- **It's for one wording.** That covers case, spacing, punctuation and "5.80" for "5.8", but nothing else that matching allows. So a ruling on "M5.8" leaves "magnitude M5.8" alone, and one on "about 12" leaves "about twelve".
- **It can't part answers that marking can't tell apart,** such as "I-II" and "III", or "A-" and "A". They're one wording, and it's shown as just one of them was written.
- **It can't change the mark of a bulletin's own words,** or of a wording that one listed, from that bulletin on. So "North & East" above stays outdated. Nor can it change which bulletins are repeats.
- **A wording has one ruling for the whole drill.** If "Issued" meant the warning in one summary and the advisory in another, leave it to matching.

## What's proved
The proofs are about the server. What the page draws is only tested.

For every change that the server can make (src/state.stet):
- A saved summary is never changed or removed.
- A trainee's count of opened bulletins starts at one, and only goes up by one once the last one's summary is saved. A summary is of the bulletin that was opened last.
- Trainees open bulletins and save summaries only in their own name, and only while the drill is open.
- Only editors and admins change drills or rulings. Only a draft can be reworded or deleted, and a drill that anyone has started never becomes one again.
- Each drill has its script, and nobody has started a draft. Nobody has opened more bulletins than there are. A summary belongs to the trainee who saved it, has one answer for each fact, and follows the one before it with no gap.

These are also checked on every change. A new build checks all the saved data against the last line too, and won't start if it's broken. That rulings belong to a drill that exists is checked at both times, but isn't proved.

Making, changing or removing a ruling changes no summary, no script and no other drill's rulings (src/rulings.stet).

For the hidden bulletins (src/privacy.stet):
- When a trainee lists their drills, views one, opens a bulletin or saves a summary, neither the reply nor what's saved depends on what their unopened bulletins say. They do learn how many there are. This says nothing of timing or panics.
- A ruling that names a value makes no difference to a trainee's view of a drill, until they've opened a bulletin that gives those words.
- The compiler checks that a script is only read through the few functions in src/access.stet that are listed in src/main.stet, and by the invariants. The same goes for summaries and rulings. That editors' calls refuse a trainee is only tested.

The rest is about marking, and shares one gap. **Comparing two texts is only tested:** whether they're the same words, whether an answer fits a value or is a blank, whether a value is unknown, and which values look alike. The rules below hold for whatever those comparisons decide, so they don't rule out the limits of matching above. A bulletin's "own words" include any text that marking can't tell from them.

For marks (src/marking.stet, src/fair_marks.stet and src/history.stet):
- Summary N is judged against just what the first N bulletins state, each answer against its own fact. Under the same rulings, its marks are the same whatever later bulletins or other summaries say.
- The latest word prevails. Given the values that it fits, an answer with no ruling is current, outdated, missing or never reported just as the table in NOTES.md says.
- The latest value is always current in the words of the last bulletin that gave it.
- A replaced value is outdated in its bulletin's own words, whatever else they fit, unless the editor gave or listed those words for the value that stands. Once a fact is withdrawn, all its values are outdated in their own words until it's given again.
- A fact that no bulletin has mentioned yet is never missing or outdated. Nor is a field missing while the latest value is unknown, whatever is ruled.

For repeated values (src/history.stet, src/questions.stet and src/drills.stet):
- A draft can't be published while a "Same value" question is unanswered.
- With none unanswered, two values only count as one if they're the same text, case and surrounding spaces aside, or the editor's "Same value" links them, directly or through others. In a drill that was published before its editor could be asked, matching may still take a correction for a repeat, and the old value then stays current.
- The reverse is only tested: that a real repeat isn't taken for a correction.

For rulings (src/marking.stet, src/fair_marks.stet and src/ruling.stet):
- A ruling only changes the marks of its own wording, for its own fact. It changes none before a bulletin has given the words that it names, and never the mark of words that a bulletin had given or listed by then.
- Otherwise a ruled wording is marked as the ruling's words would be, or as a blank would, or as never reported.
- A mark keeps the trainee's own words, and mentions a ruling just if that changed it. The value in "An editor read this as" is one that a bulletin had given by then.

For early answers (src/early.stet and src/sitting.stet):
- An answer is early just if it's never reported and would be current in a later summary, under the same rulings. The first such bulletin is the one named.
- For a trainee, only the bulletins that they've opened count. That an editor's replay looks in the whole script, and the Early count in the results, are only tested.

For replays and corrections (src/sitting.stet and src/corrections.stet):
- Each opened bulletin comes with its own summary, and with that summary's marks and early answers just when they're due. Reading the summaries from the store in order is only tested, and so is that nothing else in a reply gives a mark away sooner.
- A correction is overlooked just if its field is outdated in that bulletin's summary. The old fact lingers for as long as the field stays outdated by the same bulletin. Finding the corrections, their fields' marks and that bulletin is only tested.

## What's only tested
- That no other call shows a trainee a later bulletin, and none a draft, a mark that isn't due, or someone else's summary. For all but drafts, the tests change just that secret and compare the replies. The spellings on offer do show values from the bulletins that they have opened. With marks after each summary, their browser also holds which answers were early for a bulletin as soon as they open it, though the page only shows that in the replay.
- That what's allowed succeeds, including through races, lost replies, crashes and restarts.
- Saving the editor's choices and keeping them through edits and copies, that nothing else is asked, that "Same value" makes a repeat, and when "Different value" is refused. On generated drills, the marks are compared with what the editor meant.
- The list of wordings and its counts, which rulings are refused, that a stale editor is told, and that the marks use the rulings that were saved, so that removing one restores them. Copying rulings and dropping them from a draft are tested too, though the choice of which to drop is proved.
- Converting the choices and rulings that an earlier release saved.
- That a trainee sees no sign of a ruling before their marks are due, or of how someone else spelled its wording.
- That adding words of a fact's name doesn't make a replaced value current, and that spacing, punctuation outside a number and a unit don't change a mark. These are tried on generated cases. For the first, those include values and words that are part of one another, other wordings, units, and answers with the name added. The known exceptions are the first of the limits above, and added words that make a longer list which a bulletin gave.
- That a longer list in another order isn't marked as the value that it replaced. This is tried on generated names, lists and orders.
- That case changes no mark and makes no correction. This is tried on every letter that has a case, and on generated words.
- That matching's work grows no faster than an answer that repeats the fact's name.
- Finding the corrections, the bulletin that replaced an answer, and the totals in the results. On generated drills, classes and rulings, the server's replies are compared with a plain model, src/notepad.tests.
- Showing editors the addresses of trainees who share a name, and that a trainee can't tell when their namesake starts a drill.
- The rest of the proofreading of drafts, accounts, and everything on the page.

Nothing stops a trainee from reading ahead with a second account, unless you make joining invitation only in share/joining.stet.

## Page parts
It uses Stet's look, data_table, sortable, combobox, dialog, menus, tabs, toasts, tooltips, relative_time, avatar and icons. Script, Rehearsal, Results and Wordings are links and not tabs, since each has its own address. A corrected value is struck out by hand, since diff_view compares documents and code. There are no shortcuts, since the one frequent action can't be undone, and no panes, since a bulletin and its summary have to stack on a phone.

## Putting it online
Stet's pages are experimental.

For a hosting service, run `stet release --verify --target x86_64-linux-gnu` and then `stet deploy docker`, which adds a Dockerfile and out/backup. Ship everything in out/, and give it these settings. `stet doc DEPLOY BACKUPS` has the rest.
- HOST=0.0.0.0 serves other machines, and PORT is 8080 by default. HOSTS lists the names that people call it by, separated by commas, such as notes.example.com or a router's nas.lan or nas.fritz.box. The server refuses any other, apart from an address or a local name such as localhost.
- STET_BEHIND_PROXY=https says that a proxy in front of it handles TLS. With no proxy, as on a local network, set it to `none`. Passwords and cookies then travel unencrypted.
- DATA is the folder that it saves in, which has to be on a disk that lasts. After the first start, set DATA_THERE=1, so that it won't start empty if that disk is missing. Back it up with `out/backup --from FOLDER --to NEW_FOLDER`, and never with cp.
- Take a backup before you upgrade from a release that told ı and İ from i. Its choices and rulings are converted, and it won't start on the converted data.
- ADMIN_EMAIL and ADMIN_PASSWORD add an admin. Use an address that's yours, since its mail can reset the password. If no admin can sign in, a new address adds another.
- SMTP is the mail relay's HOST:PORT, and SMTP_LOGIN is user:password@HOST if it needs a login. MAIL_FROM is the sender's address, and SITE_URL is where a mail's links lead.
