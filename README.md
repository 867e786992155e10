# Where the Bell Falls

This page is for a school debate coach. It times a pasted speech at the student's own pace, and returns it as an adjudication form. The time runs down the margin, a heavy rule shows where the bell falls, and each point that the opening promised is stamped to say whether the judge will hear it. You can then strike out sentences until the speech fits.

The page has no server, and keeps its data in your browser. It's written in Stet, whose pages are experimental, and it has been tried only in Chromium.

## Start it

You need Stet, and Node 22.15 or later. Run this in the project's folder, and open http://127.0.0.1:8080.

    stet run --watch

On your first visit, the form shows an example. It takes 1:57 against a limit of 1:30, and the judge hears 1 of its 4 points. Three cuts make it fit.

1. In Part B, click **Strike section** beside Rebuttal. The speech now takes 1:39, and the judge hears 2 of 4.
2. Click the sentence that begins "I was one of them". The speech takes 1:31, and Road safety says "Cut 0:02 to save it."
3. Click "Finally, the change will save money.", which promises a point that the speech never makes. The speech takes 1:28, and the judge hears 3 of 3. The timekeeper, beside the form, says "5 sentences struck, saving 0:29."

## Time your own speech

1. Click **Paste a speech,** and give each section's heading a line of its own.
2. Enter the time limit, and how long the student took over the sample passage. **Time a reading** shows the passage with a stopwatch, and **Saved speakers** keeps each student's pace.
3. Check the promises and their sections in Part A. **Relink** overrules a wrong match.
4. Click a sentence to strike it out, and click it again to restore it. The chart beside the form shows the last argument climbing above the rule.
5. Keep time for live rebuttal or a point of information (POI) with a line such as "[Live rebuttal 1:30]" or "[POI]". Such a line is called a hold. Enter any **Protected time** beside the limit.
6. **Print** the form, or click **Copy as cut** to hand the shorter speech back.

Part E of the form explains how it's marked.

## What is proved, and what is only tested

The arithmetic is **proved,** for every speech, pace and limit, whatever you have struck or relinked. That covers how the times add up, which stamp a point gets, the advice on what to cut, a hold's room, protected time, striking and restoring, and most of what an edit does to your marks. In the rules below, the word *Proved* covers the sentences before it in its item.

The proofs are about the speech **as the page has read it,** and that reading is **only tested.** They don't say that any heading, promise or link is found, or that one which was found is right. A line that's mistaken for a heading ends its argument early, and words or a hold that are missed aren't timed. Either can get a point stamped heard when it shouldn't be, so check Part B against the draft.

Every other rule below is only tested. So is all that the page draws, saves and copies, with Undo and the reading of a typed time. The tests write drafts from a plan, and check that each point goes by its own last sentence. They also compare Parts A to C and the chart with a plain model, over eighteen random sessions.

Two things are **checked as the page runs.** A limit, a pace, a protected time or a hold's length has to be in range, whether it's typed or saved. A view may ask for advice, room, a flag or a section's button only about something that's on the form. The proofs don't rule out the page stopping with an error.

The times are estimates, and haven't been compared with recordings of real speakers.

## Rules and limits

In these examples, a " / " stands for a line break. A hold counts as a sentence unless a rule says otherwise.

### Times

- A limit can be up to an hour, and a reading of the sample can take from 10 to 180 seconds.
- A sentence is timed in beats, which are its syllables and pauses, as estimated from English spelling.
- With nothing struck, every word and figure is timed and is in Copy as cut, apart from headings, directions, sources' marks and lists' markers.
- The main sections' times, in whole seconds and with their subheadings and holds included, add up to the whole speech's. None of them is negative. *Proved.*
- Every section has a row, in order, from which Parts B and C and the chart are drawn. The row agrees with the margin on the section's start and end, and with Part A on its points and their stamp. *Proved.*
- In Part C, a subheading's length reads "included", so that the column adds up. The chart draws a subheading only if a point is linked to it. The chart is part of the timekeeper, and isn't printed.
- A sentence's length and the timekeeper's saving are the true times, rounded down. *Proved.*

**Limit.** Some words in capitals, such as THREE and STRONG, are timed as if they were spelled out.

### Figures and sources

- Figures and dates are timed as they'd be spoken in Britain. "3/4/24" is the third of April, and "5m" is five million.
- "1 000 000" is one number, as if it had commas, and Copy as cut keeps its spaces. Such a number has one to three digits, and then groups of exactly three that each follow one ordinary, non-breaking or thin space. A tab or two spaces part numbers, and the last digits of "2.5", "10:30", "2019-21" or "Covid-19" don't begin one.
- A source's mark is a number in square brackets, as in "[3]" or "[1, 2]", or a raised number after punctuation, as in "rose.³". It stays in its sentence, which is read, timed and stamped as if it weren't there.
- "(Smith, 2020)" is timed as speech, unless it's alone on its line, where it's a direction. A line that ends with such a name and year ends like a sentence. A page number may follow the year, and "(March 2020)" and "(since 2020)" name nobody.

**Limits**

- "1950 pupils" is timed as a year, and "1,950" as a number.
- A footnote's number that's pasted as a plain digit, as in "Fees rose.1", can make its line a heading.

### Stamps and advice

A point goes by the one section that it's linked to, with that section's subheadings, and by the unrounded time. If its argument goes on elsewhere, the other parts don't count.

- A point is **Heard** exactly when it has a section, some of that section is left to say, and the section ends before the bell. Ending on the very instant of the bell is too late. No point is heard while any of its section lies below the rule. *Proved.*
- It's **Nothing said** if its section has nothing left to say. A live hold is something to say, and a POI isn't, so such a section takes just the time of its standing POIs. *Proved.*
- Any other point with a section is **Cut short** if the section begins before the bell, and **Never reached** if it doesn't. *Proved.*
- A point is flagged **No section** exactly when it has no link, and no promise that was found is dropped from the verdict. *Proved.*
- The stamps agree with their rows' times, and with the rule. The sentence that the bell interrupts comes after every heard section, inside the one that's cut short, and before every one that's never reached. Within it, the rule falls after the last word or figure that's finished before the bell, with any pause after it. *Proved.*
- The tally counts the points that some standing sentence promises, and how many of those are heard. *Proved.* A point whose promise is all struck out is withdrawn, and keeps its stamp, faded.
- A cut is worked out for just the points that are cut short or never reached, and making it gets the point heard. You can go by the lengths printed beside the sentences, so long as you strike them from above the end of its section, and leave some of the section to say. Cutting a full second less, by the true time, doesn't save it. *Proved.*
- If a promise and the shortest sentence or live hold left in its section would still reach the bell, the form says "No further cut can save it". That's tested against every set of cuts of three short speeches.

### Striking

- Striking a sentence and restoring it leaves the same sentences standing, at the same times. Striking more never makes anything later. *Proved.*
- A heading in Part B has a button exactly when there's a sentence in its section or under its subheadings. It reads **Strike section** exactly while one of them stands, even a POI alone, and otherwise **Restore section.** *Proved.*
- Strike section leaves them all struck, with the times that striking them one by one would give. *Proved.* It also leaves the same cuts, stamps, room, flags and copy. So each cut is counted, is saved, follows edits, and comes back with its own click or with Restore all. A sentence that's added later stands.
- Restore section brings back just what the latest click on Strike section struck within that section, even if the click was on a subheading or an outer heading. If every cut there was made by hand, it brings them all back. *Proved.*
- Strike section and then Restore section leave exactly the same sentences standing, at the same times, whatever was struck before. Neither one strikes or restores anything outside the section, counts a sentence twice, or changes the text or a link. *Proved.*
- A cut keeps its click through a reload, Undo, Redo, an added or changed hold, and any edit that keeps the cut. One that's restored and struck again by hand counts as made by hand.
- Each click of the button is one Undo step. The button keeps the focus, fits a phone and isn't printed.
- Striking the section that delivers a promise doesn't withdraw the promise. If the opening runs over several headings, each has its own button. Striking one withdraws the promises that only it makes, even one that's linked to it by hand.

**Limits**

- A continuation that stands apart is struck as a section of its own. Striking "Cost (continued)" there leaves its point "Nothing said", though Cost stands.
- Copy as cut leaves out a heading that has no text, even a spoken line that was taken for one, such as "We want our air back" straight above "Conclusion".

### The opening and its promises

- The opening is the first section, and any straight after it with a heading such as Introduction. If those promise nothing, it runs on through the first section that makes a promise which a later section matches by a word of its heading. If there's no such section, no promises are found.
- The opening takes in no subheadings, so a title can't swallow the speech. It always reaches the first text, so a hold above that hides no promise. A hold above the first heading is in an untitled opening.
- Every promise is made by sentences of the opening, and never by a hold. *Proved.*
- A promise is a point that's counted off, announced or listed, and one that's made twice counts once. Any bullet in the opening is a promise.
- A statement of the whole case that comes before the first point isn't a promise. But an announcement is always one if it says "I will first", or if "I will then" or "Then I will" comes before any other point. So it is with "I'll", or with "we will" and a verb such as "show". The points that are announced after it go on with its count, so in "I will first discuss cost. I will then cover health and jobs.", jobs goes to "Point 3".

**Limits.** Promises may be missed or extra, as in these cases.

- A late roadmap is missed if the headings only say "Point 1".
- An argument that lists its own subpoints, as in "Cost / First, fares rise. / Fares / They doubled.", may be taken for the roadmap.
- "I will discuss cost. Next, health." takes cost for the whole case.
- After "My partner has made two points. I will add two more.", the speaker's own promises are missed. So are those of "I have 5 points: …" or "six points".
- "Second, they claim lives." is taken for the other side's point.

### Links

- Every link on the form points at a section that exists, whether it was found, made by hand or saved. A link that's found never points into the opening. *Proved.*
- Your choice in Relink overrides the link that was found, unless it names a section that isn't there. It applies only while the promise keeps its wording. *Proved.*
- If a heading and its subheading share as many words with a promise, the heading gets the link. Where the heading has another promised point under it too, they compete like any two headings.
- A label gets a link only as a last resort, unless its main heading shares a word with that promise too. So the "Impact:" under Cost delivers "the health impact" only if no other section matches it.
- No link is found to a conclusion, or to anything under one. *Proved.* Nor is one found to a heading whose only text is under a conclusion. Relink can still choose any of them.
- A heading is a conclusion if it has the word conclusion, conclude, summary or summing, or is just Closing. So is one that begins with Conclusions, Closing statement, Closing remarks or Concluding remarks, after any number or a word such as "My". Letter case doesn't matter.
- A heading continues an earlier one if it repeats that title and adds only "continued" or "cont'd", before or after it, whatever the punctuation or letter case. Of two headings that were joined, either title will do. "Bullying continued." is a sentence.
- Straight after its section, a continuation is a subheading of it. If other sections come between, the last continuation takes the link that's found, and a link that's made by hand stays where it's put.
- Going by an argument's continuation never makes it end sooner. *Proved.*

**Limits**

- A point that only a rebuttal matches, as "Rebuttal on cost" matches cost, is linked to it.
- "Refutation" and "Their case" aren't known as rebuttals, so "Refutation on health" can take the link from the argument on health.
- Words with one stem match, such as "police" and "policy", or "planes" and "plan".
- A heading with "and", such as "Cost to families and pupils", can take two points, though the second has a heading of its own.
- A promise gets no link if another uses all of its words, as "mental health" does of "health".
- "Summary justice" is taken for a conclusion.
- A promised rebuttal can put the count out, if the headings are only numbers. After "First, I will rebut their case. Second, cost.", cost goes to "Argument 2".
- "Cost (continued)" doesn't continue "Point 1: Cost", so that point goes by its first part.

### Headings

- A heading is a short line that doesn't end like a sentence, or one that's marked with #. It isn't spoken. A sign-off with no heading belongs to the last section.
- A heading with no text is joined to the next one of its level, as "Point two" is to "Cost", or a title to its tagline. It's left as an unwritten section if the next has a higher number, if the next is Rebuttal or Conclusion, or if both begin with # and the first is more than a bare "Point two".
- It's unwritten too if each of the two shares a key word with a different promise, as "Cost" and "Health" do, even if the lower is the draft's last line. A word that two promises use doesn't count. If the lower would be a subheading, it stays one unless it's the draft's best heading for that other promise, and the upper doesn't name that promise too.
- Words before a colon head the paragraph that they run into if they're bold, or are a title such as "Point 2", "Argument B", Rebuttal or Conclusion. Conclusions, Closing statement, Closing remarks and Concluding remarks are read as Conclusion is. A sentence is all speech if it begins "Point taken:", or with Point, Argument or Contention and another word that doesn't number or letter it.
- Bold words are speech under an argument or a conclusion whose heading has its own line, unless they're a label, a subpoint, a numbered point, Rebuttal or a conclusion. Two more kinds stay headings, since speech would get a point stamped heard too soon. One is a continuation of another argument. The other is the only heading for another promise, straight below an argument's heading that has no text.
- A draft whose arguments all have run-in headings keeps them. The opening's headings, Rebuttal and one with no subject, such as "My case", aren't arguments. Nor is one such as "Our model", which has no number and names no promise, if only run-in headings name most of the promises. Under those, in a draft that has an argument with its own line, bold words are speech unless only run-in headings name their promise.

**Limits.** These rules won't catch every layout.

- Any other short line with no stop, such as "Pupils deserve better", may be taken for a heading, also where Copy as cut is pasted back in.
- A heading is read as speech if it ends in a word that leads on, as "Health reasons" does. So it is if the line under it begins with a small letter, as in "Health / a) Lungs heal.", or if it's straight below a bullet with no stop, as in "- Fares rose / Health / - Lungs heal".
- A plain heading with a small first letter, such as "health", is read as speech straight below a sentence.
- An empty outline at the very end of a draft, such as "Health / Claim: / Warrant: / Impact:", has its last label timed as speech, so its point can be heard.

### Subheadings and labels

- A heading is a subheading if it begins with "Subpoint", "Sub-point" or "Sub point", in any letter case, or has more # marks than the heading that it comes under. A heading with no # counts as having one. An indent or a number such as "2a" doesn't make a subheading, but "## " makes one of any line under a plain heading.
- The form shows a subheading with an arrow, and Copy as cut gives it one more # than its heading.
- A label is a heading with no # whose whole title is Claim, Warrant, Evidence, Example, Explanation, Analysis, Mechanism, Link or Impact, in any letter case and with or without a final "s" or a colon. So is "Evidence (continued)", and so is a bold one that runs into its paragraph, even in a run of such lines. An argument that's really called Impact needs a #.
- A label is a subheading of the nearest heading above that isn't a label. One that's straight after the opening comes under nothing, and takes in no other label.
- A label with no text stays a label if a tagline is joined to it. It isn't joined to a heading that has a # or a number, is a continuation, or is the best one for some promise.

**Limit.** An empty subpoint takes in the next argument, so "Subpoint B / Health" makes Health part of the argument above.

### Lists

- A line that begins with a single -, – or —, or with ○, ◦, ▪ or ■, with or without a space, is read as one that begins with "• ". So "— Adam Smith" is spoken. A - or – straight before a figure is a minus, and its line is speech.
- A number and a stop at the start of a line of speech mark a list's item only if the number is 1, or if another line of speech, anywhere in the draft, begins that way with the number just before or after it. Otherwise the figure is spoken. A numbered heading is still a heading, and doesn't count as such a line. "2)" marks an item, unless it closes a bracket from the line above.

**Limit.** So a figure that a line wraps before is lost in "over the age of / 1. They pay." A wrapped "16." is lost too, if another line of speech begins "15." or "17."

### Stage directions

- A line that lies wholly within one pair of square brackets is a stage direction, and so is one in round brackets whose words don't end like a sentence. "(I mean it.)" is timed as speech. So are brackets that share a line with anything else, unless that line is taken for a heading.
- Unless it's a hold, a direction changes no time and no stamp, since the draft is read as if that line weren't there. It stays on the form and in Copy as cut, whatever is struck out.
- A direction or a hold in the middle of a sentence is shown and copied before that sentence. One that's wrapped in one to three asterisks or underscores is read, shown and copied without them.

### Holds

- A hold is a direction in square brackets whose first word is Live or POI, in any letter case, and whose only figures are a time at its very end. The first word ends at any punctuation, as in "[LIVE: …]". The time is in plain digits, from a second to an hour. It's m:ss, or a whole number with s, sec, min, second or minute, or a plural. A POI with no figures takes 0:30.
- Any other direction in square brackets that begins with either word takes no time, and the form says so beside it. "[POI 10s.]", "[Live -10s]" and "[Live 1,200s]" get that notice.
- A hold takes exactly its time, at any pace. *Proved.* It belongs to the section that it stands in, and if the bell falls in it, the rule runs through it.
- A hold is never a heading. Other lines are read as if it weren't there, except that a heading with a hold under it isn't joined to the next. It isn't text for telling whether a heading is unwritten, or for matching a promise by a section's first sentence.
- The timekeeper counts struck holds apart from sentences. Copy as cut leaves out a struck hold, and keeps the others on their own lines.
- On the form, you can add a live hold of 1:00, or a POI, at the end of any section's own text, and change any hold's length. Each writes its line in the draft, is one Undo step, and keeps every other line, cut and link.
- A length is typed like a limit, so "2" is two minutes, or as in a hold, such as "45s". It takes effect on Enter, or when you leave the box.
- A hold's **room** is worked out for just the standing holds that have a later point. That's a point in the tally, with something to say, whose section contains or follows the hold. With the same links, a hold that's set to its room or less leaves every later point heard, and any longer one doesn't. With "No room", not even one second does. *Proved.* A room that's less than the hold's length is shown in red.

**Limits**

- A hold that shares its line, as in "Rebuttal [Live 1:30]" or even "[Live 1:30].", doesn't hold its time, and gets no notice.
- A hold between a heading and its tagline parts them, as in "Cost / [POI] / Who pays". The tagline then heads a section of its own, which takes the text and any labels below it. A saved link that was made by hand to an argument above keeps its heading, but loses that text.
- A heading that only holds follow, at the very end of a draft, is read as any last line is. So "Health / [Live 1:00]" is taken for speech there, unless the heading has a #, or is one like Rebuttal or "Point 3".
- Rarely, adding a hold turns a subheading into a main section. It does so to "## Health" if both points are promised and the draft ends "Cost / ## Health / Health".

### Protected time

- Protected time can be up to 5:00, and 0:00 means none.
- One light rule falls that long after the start, and another that long before the bell. A standing POI is flagged "In protected time" exactly when it begins before the first, or at or after the second, by the unrounded time. If protected time is half the limit or more, there are no light rules, and every standing POI is flagged. *Proved.*
- Part B and the chart place the light rules as they do the bell's, so one that the speech doesn't reach lies below its end. A flag changes no time or stamp.

### Edits

- After an edit, each struck sentence has the words of one that was struck before, and each link that's still made by hand is on a section with the same title as before. *Proved.*
- A sentence stays struck if its text is exactly the same, and it has no twin (another with that text) before or after the edit. Even adding a "[3]" makes it a new sentence, which stands. *Proved.*
- In the same way, a link made by hand stays on a heading whose title is unchanged and has no twin. "No section delivers it" lasts through any edit that leaves its promise's wording alone. *Proved.*
- Twins are told apart by the headings that they come under, and twin headings by their first sentences too. Those that still can't be told apart keep their order.

**Limits**

- Twins that can't be told apart lose their marks if their number changes, as when one of two "No." sentences in a section is deleted.
- Rewording a promise drops your choice in Relink. Renaming a heading, as from "Lungs" to "Our lungs", drops a link that was made to it by hand, with no notice.
- A hold whose time is changed in Edit loses its cut, as a reworded sentence does.

### Saving and Undo

- Undo brings back the draft before, even after a new speech is pasted, and Redo takes back an Undo. They reach 1,000 steps, until the page is reloaded or another tab changes the draft.
- In a draft that an earlier version saved, cuts and links stay on their sentences and headings, and the cuts count as made by hand. Sentences that are now read as one go by the last of them.
- A saved link whose heading is now speech goes to the section that holds those words. One to headings that a hold now parts goes to the one with the same sentences. One to a heading that was joined to its subheading goes to the heading, unless that names no subject or number, as "Arguments" doesn't.

**Limits**

- The page keeps one speech at a time, and forgetting a saved speaker is final.
- Saving in Edit writes over a speech that another tab has pasted meanwhile, with no warning.

## For the programmer

    stet test       # runs the tests, a few of them in Chromium
    stet prove      # proves the claims
    stet release    # writes the site to site/dist

| In site/src | Has |
|-|-|
| spoken/ | figures and dates in words, syllables, beats and sources |
| draft/ | reading a pasted draft, whose steps are in layout.stet, and the coach's marks on it |
| draft/old/ | the earlier editions of that reading, and moving their saved marks. draft/edition.stet says what each edition changed |
| promises/ | finding promises, and matching them to sections |
| timing/ and adjudication.stet | the pace, the clock, the bell, protected time, the stamps and the tally, with their proofs |
| advice.stet | what to cut to save a point, and the proof that it does |
| room.stet | how long a hold could be, and the proof that it's exact |
| desk.stet and squad.stet | the state that's saved |
| app.stet and views/ | the page, with each view's styles and tests beside it |
| page_tests/ | tests of the whole page, by subject, and their helpers. A rule's own tests are beside it |

Marks are saved by position, so any change to how a draft is read needs a new edition. The top of draft/old/reading.stet says how to add one.

The page uses Stet's look, data table, undo, dialogs, menus, toasts, tooltips and icons. It leaves out these parts:

- It has no **panes,** since the form has to scroll and print as one sheet.
- It has no **diff_view,** since a struck sentence has to stay a button, with its time beside it.
- It has no **combobox,** since a squad is short, and its menu also saves and forgets a student.
- It has no **uploads,** since a draft is pasted from a word processor, whose files the page couldn't read.
