# Where the Bell Falls

A page for a school debate coach. It times a pasted speech at the student's own pace, and returns it as an adjudication form, with the time down the margin, a heavy rule where the bell falls, and a stamp on each point that the opening promised. It has no server, and keeps its data in the browser.

It's written in Stet, whose pages are experimental. This one has been tried only in Chromium.

## Limits

- Any other short line may be taken for a heading, also where Copy as cut is pasted back in. "How a draft is read" has the ones that aren't.
- A point that only a rebuttal matches is linked to it.
- Promises may be missed or extra. An argument that lists its subpoints may be taken for the roadmap.
- An edit may drop marks on twins and reworded promises. A hold whose time is changed in Edit loses its cut, as a reworded sentence does.
- A hold between a heading and its tagline parts them, so the tagline heads a section of its own, which takes the text and any labels below it. A saved hand link on an argument above keeps its heading, but loses that text.
- A heading that only holds follow, at the very end of a draft, is read as any last line is. So it's taken for speech unless it has a #, or is one like Rebuttal or "Point 3".
- The page keeps one speech, and forgetting a speaker is final.
- "1950 pupils" is timed as a year, and "1,950" as a number.
- A figure that a line wraps before is still lost if it's "1.", or if another line of speech begins with its neighbor.

The reviews found these too, and REVIEWS.md has an example of each.

**Headings and holds**

- A heading is read as speech if it ends in a word that leads on, as "Health reasons" does, if the line under it begins with a small letter, or if it's straight below a bullet with no stop.
- A hold that shares its line, even with a full stop, doesn't hold its time, and gets no notice.
- A footnote's number that's pasted as a plain digit, as in "Fees rose.1", can make its line a heading.
- An empty outline at the very end of a draft has its last label timed as speech, so its point can be heard.
- An empty subpoint takes in the next argument.
- "Cost (continued)" doesn't continue "Point 1: Cost", so that point goes by its first part.
- Rarely, adding a hold turns a subheading into a main section.

**Promises and links**

- After "My partner has made two points. I will add two more.", the speaker's own promises are missed. So are those of "I have 5 points: …" or "six points".
- "Second, they claim lives." is taken for the other side's point.
- Words with one stem match, such as "police" and "policy", or "planes" and "plan".
- "Refutation" and "Their case" aren't known as rebuttals, so they can take an argument's link.
- A heading with "and" can take two points, though the second has a heading of its own.
- A promise gets no link if another uses all of its words, as "mental health" does of "health". "Summary justice" is taken for a conclusion.
- A promised rebuttal can put the count out, if the headings are only numbers.

**Times, cuts and edits**

- Some words in capitals, such as THREE and STRONG, are timed as if they were spelled out.
- Striking a continuation that stands apart leaves its point "Nothing said", though the first part stands.
- Copy as cut leaves out a heading that has no text, even a spoken line that was taken for one.
- An edit that renames a heading drops a link that was made to it by hand, with no notice.
- Saving in Edit writes over a speech that another tab has pasted meanwhile, with no warning.

## Using it

1. **Paste a speech,** with each section's heading on a line of its own.
2. Enter the time limit, and how long the student took over the sample passage. **Time a reading** shows the passage with a stopwatch, and **Saved speakers** keeps each student's pace.
3. Check the promises and their sections. **Relink** overrules a wrong match.
4. Click a sentence to strike it out, and again to restore it. **Strike section,** beside a heading, drops the whole argument. The chart beside the form shows the last argument climbing above the rule.
5. Keep time for live rebuttal and points of information with a line such as "[Live rebuttal 1:30]" or "[POI]", or with the buttons at the end of each section. Enter any **Protected time** beside the limit.
6. **Print** the form, or **Copy as cut** to hand the shorter speech back.

Part E of the form explains how the opening, promises, headings, subheadings, conclusions, lists, stage directions, holds and links are recognized, what room and protected time mean, and what striking a section does.

    stet run --watch    # serves the page (needs Node 22.15 or later)
    stet test           # runs the tests, a few of them in Chromium
    stet prove          # proves the claims
    stet release        # writes the site to site/dist

## The rules that it keeps

These are **proved,** for every speech, pace and limit, whatever the coach has struck or relinked. A hold, which is time kept for live rebuttal or a point of information (POI), counts as a sentence unless a rule says otherwise.

They're about the speech **as the page has read it,** and that reading is only tested. A line that's mistaken for a heading ends its argument early, and words or a hold that are missed aren't timed. Either can get a point stamped heard when it shouldn't be, so check Part B against the draft.

**Times**

- A hold takes exactly its time, at any pace.
- The main sections' times, in whole seconds and with their subheadings and holds included, add up to the whole speech's. None of them is negative.
- Every section has a row, in order, from which Parts B and C and the chart are drawn. The row agrees with the margin on the section's start and end, and with Part A on its points and their stamp.
- Striking a sentence and restoring it leaves the same sentences standing, at the same times. Striking more never makes anything later.

**Stamps**

A point goes by the one section that it's linked to, with that section's subheadings, and by the unrounded time. If its argument goes on elsewhere, the other parts don't count.

- A point is stamped heard exactly when it has a section, some of that section is left to say, and the section ends before the bell. A live hold is something to say, and a POI isn't.
- It's "Nothing said" if its section has nothing left to say. That section then takes just the time of its standing POIs.
- Any other point with a section is cut short if the section begins before the bell, and never reached if it doesn't.
- No point is stamped heard while any of its section, or of a subheading under it, lies below the rule.
- A point is flagged "No section" exactly when it has no link, and no promise that was found is dropped from the verdict.
- The stamps agree with their rows' times, and with the rule. The sentence that the bell interrupts comes after every heard section, inside the one that's cut short, and before every one that's never reached. Within it, the rule falls after the last word or figure that's finished before the bell, with any pause after it.
- The tally counts the points that some standing sentence promises, and how many of those are heard.

**Advice**

- A cut is worked out for just the points that are cut short or never reached.
- Making that cut gets the point heard. The coach can go by the lengths printed beside the sentences, so long as she strikes them from above the end of its section, and leaves some of the section to say. Cutting a full second less, by the true time, doesn't save it.
- A sentence's length and the timekeeper's saving are the true times, rounded down.

**Room and protected time**

- Room is worked out for just the standing holds that have a later point. That's a point in the tally, with something to say, whose section contains or follows the hold.
- With the same links, a hold that's set to its room or less leaves every later point heard, and any longer one doesn't. With "No room", not even one second does. That writing a new length in the draft changes nothing else is only tested.
- The light rules mark the protected time at each end of the limit, and a standing POI is flagged exactly when it begins outside them. "Holds and protected time" has the edge cases.

**Striking a section**

- A section has a button exactly when there's a sentence in it or under its subheadings, and it reads Strike section exactly while one of them stands.
- Strike section leaves them all struck. Restore section brings back just those that the latest click struck, or all of them if every cut was made by hand. Neither strikes or restores anything outside the section, counts a sentence twice, or changes the text or a link.
- Strike section and then Restore section leave exactly the same sentences and holds standing, with the same text, links and times, whatever was struck before. That a cut keeps its click through an edit, a hold, a reload or Undo, and loses it once it's restored, is only tested.
- After Strike section, every time is what striking those sentences one by one would give. That the stamps, room, flags and Copy as cut agree too is only tested.

**Links and edits**

- Every link on the form points at a section that exists, whether it was found, made by hand or saved. A link that's found never points into the opening, and every promise is made by sentences of the opening, and never by a hold.
- No link is found to a conclusion, or to anything under one, so those deliver a point only if the coach links it by hand. Knowing a conclusion by its title is only tested.
- Going by an argument's continuation never makes it end sooner. Finding the continuation, and giving it the link, are only tested.
- The coach's choice in Relink overrides the link that was found, unless it names a section that isn't there. It applies only while the promise keeps its wording.
- After an edit, each struck sentence has the words of one that was struck before, and each link that's still made by hand is on a section with the same title as before.
- A sentence stays struck through an edit if its text is exactly the same, and it has no twin (another with that text) before or after. Even adding a "[3]" makes it a new sentence, which stands.
- In the same way, a link made by hand stays on a heading whose title is unchanged and has no twin. "No section delivers it" lasts through any edit that leaves its promise's wording alone.

**Where the proofs stop.** They don't say that any promise or link is found, or that a link which was found is the right one. They cover what's worked out for the form, and not how it's drawn, how a typed time is read, or saving and Undo. Nor do they rule out the page stopping with an error.

These are **only tested:**

- Figures and dates are timed as they'd be spoken. A sentence is timed in beats, which are its syllables and pauses, and counting them is an estimate from English spelling.
- Finding the sentences, the headings and subheadings, the opening and the promises, knowing a promise that's made twice, and choosing each promise's section. arguments.tests writes drafts with labels, bullets, continuations, bold words, conclusions and unwritten arguments, and checks that each point goes by its own last sentence.
- With nothing struck, every word and figure is timed and in Copy as cut, apart from headings, directions, sources' marks and lists' markers.
- Which lines are holds, where each stands and how long it is, and that holds change no other line's reading but as said below.
- Adding a hold or changing its length on the form keeps every other line, cut and link, and is one Undo step.
- Strike section leaves the very same cuts as a click on each of its sentences would. A section's button is one Undo step, keeps the focus, fits a phone and isn't printed.
- Adding or removing a stage direction that isn't a hold, or a source's mark in a sentence, changes no time and no stamp.
- When the form says "No further cut can save it". That's compared with every set of cuts of three short speeches.
- Which twin a mark follows through an edit, if several sentences or headings have the same words.
- Cuts and links stay on their sentences and headings in a draft that an earlier version saved. A link whose heading is now speech goes to the section that holds those words. A link to headings that a hold now parts goes to the one with the same sentences. Sentences that are now read as one go by the last of them.
- All that the page draws, saves and copies. session.tests compares Parts A to C and the chart with a plain model, over eighteen random sessions. Ten of them have holds and protected time, and four of those strike whole sections.

These are **checked at run time:** that a limit, a pace, a protected time or a hold's length that's typed or saved is in range, and that a view asks for advice, room, a flag or a section's button only about something that's on the form.

The estimated times haven't been compared with recordings of real speakers.

## How a draft is read

These rules won't catch every layout.

**Subheadings.** A heading is a subheading if it begins with "Subpoint", "Sub-point" or "Sub point", in any letter case, or has more # marks than the heading that it comes under. A heading with no # counts as having one. Indents and labels such as "2a" don't make a subheading, but "## " makes one of any line under a plain heading.

- A section's stamp, its times and the advice on what to cut run to the end of its last subheading's text. A promise that's linked to a subheading goes by that part alone.
- The opening takes in no subheadings, so a title can't swallow the speech.
- The form shows a subheading with an arrow, and Copy as cut gives it one more # than its heading.

**Labels.** A heading written without #, whose whole title is Claim, Warrant, Evidence, Example, Explanation, Analysis, Mechanism, Link or Impact, in any letter case and with or without a final "s" or a colon, is a subheading of the nearest heading above that isn't one of these. So is a bold one that runs into its paragraph, even in a run of such lines. A label straight after the opening comes under nothing, and takes in no other label. So an argument that's really called Impact needs a #.

- A label gets a promise's link only as a last resort, unless its main heading shares a word with that promise too. So the "Impact:" under Cost delivers "the health impact" only if no other section matches it.
- A label with no text stays a label if a tagline is joined to it. It isn't joined to a heading that has a # or a number, is a continuation, or is the best one for some promise.

**Run-in headings.** Words before a colon head the paragraph that they run into if they're bold, or are a title such as "Point 2", "Argument B", Rebuttal or Conclusion. A sentence that begins "Point taken:", or with Point, Argument or Contention and another word that doesn't number or letter it, is all speech. So are bold words under an argument whose heading has its own line, unless they're a label, a subpoint, a numbered point, Rebuttal or a conclusion.

- Two more kinds stay headings there, since speech would get a point stamped heard too soon: a continuation of another argument, and the only heading for another promise, straight below a heading that has no text.
- A draft whose arguments all have run-in headings keeps them. The opening's headings, Rebuttal and one with no subject, such as "My case", aren't arguments. Nor is one such as "Our model", which has no number and names no promise, if only run-in headings name most of the promises.
- Under those, in a draft that has an argument with its own line, bold words are speech unless only run-in headings name their promise. Under a conclusion with its own line, they're speech as under an argument.

**Continuations.** A heading continues an earlier one if it repeats that title and adds only "continued" or "cont'd", before or after it, whatever the punctuation or letter case. Straight after that section, it's a subheading of it. If other sections come between, the last continuation takes the automatic link, so the point goes by its last part alone. A link that's made by hand stays where it's put. Of two headings that were joined, either title will do. "Bullying continued." is a sentence, and "Evidence (continued)" is a label too.

**Conclusions.** A heading is a conclusion if it has the word conclusion, conclude, summary or summing, is just Closing, or begins with Conclusions, Closing statement, Closing remarks or Concluding remarks, after any number or a word such as "My". Letter case doesn't matter. Those four titles are read as Conclusion is, so each can run into its paragraph. No link is found to a conclusion, to any subheading or continuation under one, or to a heading whose only text is under one. Relink can still choose them.

**A heading with no text** is joined to the next one of its level, as "Point two" is to "Cost", or a title to its tagline. It's left as an unwritten section, whose point is "Nothing said", if the next has a higher number, if that is Rebuttal or Conclusion, or if both begin with # and the first is more than a label. It's unwritten too if each of the two shares a key word with a different promise, as "Cost" and "Health" do, even if the lower is the draft's last line. A word that two promises use doesn't count. If the lower would be a subheading, it stays one unless it's the draft's best heading for that other promise, and the upper doesn't name that promise too.

**Bullets.** A line that begins with a single -, – or —, or with ○, ◦, ▪ or ■, with or without a space, is read as one that begins with "• ". So "— Adam Smith" is spoken, and in the opening it's a promise, as any bullet is. A - or – straight before a figure is a minus, and its line is speech.

**Numbered lines.** A number and a stop at the start of a line of speech mark a list's item only if the number is 1, or another line of speech, anywhere in the draft, begins that way with the number just before or after it. Otherwise the figure is spoken. A numbered heading is still a heading, and doesn't count as such a line. "2)" marks an item, unless it closes a bracket from the line above.

**Stage directions.** A line that lies wholly within one pair of square brackets is a stage direction, and so is one in round brackets whose words don't end like a sentence. Unless it's a hold, it takes no time, and the draft is read as if that line weren't there. It then stays on the form and in Copy as cut, whatever is struck out. "(I mean it.)" isn't one, and is timed as speech. Nor are brackets that share a line with anything else, which are timed too, or may be taken for a heading. A direction or a hold that's wrapped in one to three asterisks or underscores is read, shown and copied without them.

**Sources' marks.** Numbers in square brackets, as in "[3]" or "[1, 2]", and a raised number after punctuation, as in "rose.³", stay in their sentence, which is read and timed as if they weren't there. "(Smith, 2020)" is timed as speech, unless it's alone on its line, and so a direction. A line that ends with such a name and year ends like a sentence. A page number may follow the year, and "(March 2020)" and "(since 2020)" name nobody.

**Numbers with spaces.** One to three digits, followed by groups of exactly three that each come after one ordinary, non-breaking or thin space, are one number, as if written with commas. Copy as cut keeps those spaces. A tab or two spaces part numbers, and the last digits of "2.5", "10:30", "2019-21" or "Covid-19" don't begin one.

**First steps.** A statement of the whole case that comes before the first point isn't a promise. But an announcement is always one if it says "I will first", or if "I will then" or "Then I will" comes before any other point. So it is with "I'll", or with "we will" and a verb such as "show". The points that are announced after it go on with its count, so in "I will first discuss cost. I will then cover health and jobs.", jobs goes to "Point 3".

**The opening** is the first section, and any straight after it with a heading such as Introduction. If those promise nothing, it runs on through the first section that makes a promise which a later section matches by a word of its heading. If there's no such section, no promises are found. So a late roadmap is missed if the headings only say "Point 1", and an argument that lists its own subpoints can be mistaken for one.

## Holds and protected time

**A hold** keeps time for live rebuttal or a point of information. It's a direction in square brackets whose first word is Live or POI, in any letter case, and whose only figures are a time at its end. That's m:ss, or a whole number with s, sec, min, second or minute (or a plural), from a second to an hour. A POI with no figures takes 0:30. Any other direction in square brackets that begins with either word takes no time, and the form says so beside it.

- A hold takes exactly its time, at any pace, and belongs to the section that it stands in. Within a sentence, it comes before that sentence. If the bell falls in it, the rule runs through it.
- It's never a heading or a promise. Other lines are read as if it weren't there, except that a heading with a hold under it isn't joined to the next.
- A live hold is something to say, so it can deliver a point. A section with only POIs left takes their time, but is "Nothing said".
- It's struck and restored like a sentence, follows edits like one, and counts toward a cut. The timekeeper counts struck holds apart from sentences. Copy as cut leaves out a struck hold, and keeps the others on their own lines.
- On the form, the coach can add a live hold of 1:00, or a POI, at the end of any section's own text, and change any hold's length. Each writes the line in the draft, is one Undo step, and keeps every cut and link.

**Room.** Beside a standing hold is the most whole seconds that it could take, with all else unchanged, and have every later point heard. A later point is one in the tally, with something to say, whose section contains or follows the hold. If one second is too long, the form says "No room", and with no later point it says neither.

**Protected time** is up to 5:00, and 0:00 means none. Part B and the chart have two light rules, placed as the bell's is: that long after the start, and that long before the bell. A standing POI is flagged "In protected time" if it begins before the first, or at or after the second, by the unrounded time. If protected time is half the limit or more, there are no light rules and every standing POI is flagged. A flag changes no time or stamp.

## Striking a section

Each heading in Part B has a button, the opening's and subheadings' too, unless there's no sentence or hold in its section or under its subheadings. It isn't printed.

- While any of those stands, even a POI alone, it reads **Strike section,** and strikes them all. Once none stands, however they were struck, it reads **Restore section.**
- Restore section brings back only what Strike section struck within that section. If the section's cuts come from several such clicks, its subheadings' and outer headings' included, it brings back the latest click's. If none does, it brings them all back.
- A cut keeps its click through a reload, Undo, Redo, an added or changed hold, and any edit that keeps the cut. One that's restored and struck again by hand, or that an earlier version saved, counts as made by hand.
- Each click is one Undo step. It strikes or restores nothing outside the section, and changes no link.
- What it strikes is struck as if one by one. So it's counted, saved and follows edits, and comes back with its own click or with Restore all. A sentence that's added later stands, and stage directions stay.
- A promise isn't withdrawn by striking the section that delivers it. A continuation that stands apart is a section of its own.

## Where the brief was silent

- A section that ends on the very instant of the bell hasn't ended before it, so its point is cut short.
- A section with every sentence struck out delivers nothing. Its point is flagged "Nothing said", although the section does end before the bell.
- Striking out every sentence that makes a promise withdraws it. The point keeps its stamp, faded, and leaves the tally.
- If the opening runs over several headings, each has its own button. Striking one withdraws the promises that only it makes, even one that's linked to it by hand.
- If a promise and the shortest sentence or live hold left in its section would still reach the bell, the form says that no further cut can save the point.
- In an edit, twins are told apart by the headings that they come under, and twin headings by their first sentences too. Those that still can't be told apart keep their order, and lose their marks if their number changes.
- Headings aren't spoken. A sign-off with no heading belongs to the last section.
- If a heading and its subheading share as many words with a promise, the heading gets the link. Where the heading has another promised point under it too, they compete like any two headings.
- Part C has a row for each subheading, whose length reads "included" so that the column adds up. The chart draws a subheading only if a point is linked to it.
- A stage direction in the middle of a sentence is shown and copied before that sentence.
- A hold's time is its very last thing, in plain digits, so "[POI 10s.]", "[Live -10s]" and "[Live 1,200s]" get the notice. Its first word ends at any punctuation, as in "[LIVE: …]".
- A hold above the first heading is in an untitled opening. The opening always reaches the first text, so a hold above it hides no promise.
- A hold isn't text for telling whether a heading is unwritten, or for matching a promise by a section's first sentence.
- A hold's length is typed like a limit, so "2" is two minutes, or as in a hold, such as "45s". It takes effect on Enter, or on leaving the box. A room that's less than the hold's length is shown in red.
- A light rule that the speech doesn't reach lies below its end, as the bell's does. The chart is part of the timekeeper, and isn't printed.
- An earlier version joined a heading to a subheading straight below it. A link that was saved to such a pair goes to the heading, unless that names no subject or number, as "Arguments" doesn't.
- Figures are read in the British way. "3/4/24" is the third of April, and "5m" is five million.
- A limit can be up to an hour, and a reading of the sample from 10 to 180 seconds.
- The page holds one speech at a time. Undo brings back the one before, and Redo takes back an Undo. They reach 1,000 steps, until the page is reloaded or another tab changes the draft.

## The code

| In site/src | Has |
|-|-|
| spoken/ | figures and dates in words, syllables, beats and sources |
| draft/ | a pasted draft's sections, sentences, stage directions and holds, the coach's marks on it, and striking a section |
| promises/ | finding promises, and matching them to sections |
| timing/ and adjudication.stet | the pace, the clock, the bell, protected time, the stamps and the tally, with their proofs |
| advice.stet | what to cut to save a point, and the proof that it does |
| room.stet | how long a hold could be, and the proof that it's exact |
| desk.stet and squad.stet | the state that's saved |
| app.stet and views/ | the page, with each view's styles and tests beside it |

It uses Stet's look, data table, undo, dialogs, menus, toasts, tooltips and icons. It leaves out these parts:

- **panes,** since the form has to scroll and print as one sheet.
- **diff_view,** since a struck sentence has to stay a button, with its time beside it.
- **combobox,** since a squad is short, and its menu also saves and forgets a student.
- **uploads,** since a draft is pasted from a word processor, whose files the page couldn't read.
