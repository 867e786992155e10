// The small print, which tells the coach how the form was marked.
import ../draft/shapes

pub view Method() {
  <dl>
    <Note title="The opening">
      "This is the first section, and any straight after it with a heading such as Introduction or "
      "Roadmap. If those promise nothing, it runs on through the first section that makes a promise "
      "which a later section matches by a word of its heading. If there’s no such section, no "
      "promises are found. So a late roadmap is missed if the headings only say “Point 1”, and an "
      "argument that lists its own subpoints can be mistaken for one."
    </Note>
    <Note title="Promises">
      "These are looked for in the opening. A promise is a point that’s counted off (“First…”, “my "
      "second argument is…”), announced (“I will show…”), or listed (“three reasons: a, b and c”, "
      "or bullets). What “my partner” will do is left out, up to the next “I will”, “I have two "
      "points” or “my first point”. So is a statement of the whole case that comes before the "
      "first point. An announcement that says “I will first”, or that “I will then” or “Then I "
      "will” follows, is always a promise. A listed point that’s named again is counted once, and "
      "stands until every mention of it is struck out."
    </Note>
    <Note title="Sections">
      "A heading is a line of up to {shapes.most_heading_words} words that doesn’t end like a "
      "sentence. One that ends with a source, such as “(Smith, 2020)”, is speech. A heading can be "
      "longer if it stands apart or has a label such as “Point 2”, and any line that begins with "
      "“# ” is one. A line that begins with a bullet or a single dash, such as “— Adam Smith”, is "
      "spoken as a list’s item, and “-5” keeps its minus. A number and a stop at the start of a "
      "line of speech mark an item only if the number is 1, or another such line has the number "
      "just before or after it. Otherwise the figure is spoken. Headings aren’t spoken. A section "
      "runs to the end of its last subheading’s text, and its stamp and times go by all of that. "
      "In Part C, a subheading’s time is included in its section’s. Two headings with no text "
      "between them are read as one, but the first is taken to be unwritten if each shares a key "
      "word with a different promise, if both are numbered, or if both begin with “# ”."
    </Note>
    <Note title="Run-in headings">
      "A heading can run into its paragraph, before a colon, if it’s in bold or is one such as "
      "“Point 2”, “Argument B”, Rebuttal or Conclusion. A sentence that begins “Point taken:”, or "
      "with Point, Argument or Contention and a word that doesn’t number or letter it, is all "
      "speech. So are bold words under an argument whose heading has its own line, unless they’re "
      "a label, a subpoint, a numbered point, Rebuttal or a conclusion. They’re also still a "
      "heading if they continue another argument, or begin another promised point straight below "
      "an empty heading. A draft whose arguments all have run-in headings keeps them."
    </Note>
    <Note title="Subheadings">
      "A heading is a subheading, and is shown with an arrow, if it begins with “Subpoint”, "
      "“Sub-point” or “Sub point”, or has more # marks than the heading that it comes under. No # "
      "counts as one. A heading with no # whose whole title is Claim, Warrant, Evidence, Example, "
      "Explanation, Analysis, Mechanism, Link or Impact, with or without an “s” or a colon, is a "
      "label. So is one in bold that runs into its paragraph, but “For example:” is speech. A "
      "label is a subheading of the nearest heading above that isn’t one, so write “# Impact” for "
      "an argument of that name. The opening takes in no subheadings. Indents and labels such as "
      "“2a” don’t make one, but “## ” makes a subheading of any line under a plain heading. "
      "Straight below an empty heading for one promise, the best heading for another isn’t a "
      "subheading."
    </Note>
    <Note title="Continuations">
      "A heading continues an earlier one if it repeats that title and adds only “continued” or "
      "“cont’d”. Straight after that section, it’s a subheading of it. If other sections come "
      "between, the last continuation takes the link, so the point goes by its last part."
    </Note>
    <Note title="Stage directions">
      "A line that lies wholly within one pair of square brackets is a stage direction. So is one "
      "in round brackets whose words don’t end like a sentence. Unless it’s a hold, it takes no "
      "time. It’s never a heading or a promise. “(I mean it.)” isn’t one, and is timed as speech. "
      "Nor are brackets that share a line with anything else, which are timed too, or may be taken "
      "for a heading. A direction or a hold that’s wrapped in one to three asterisks or "
      "underscores is read as it is without them. A source’s mark, such as [3], takes no time."
    </Note>
    <Note title="Holds">
      "A hold keeps time for live rebuttal or a point of information. It’s a direction in square "
      "brackets whose first word is Live or POI, and whose only figures are a time at its end, from "
      "a second to an hour: “[Live rebuttal 1:30]”, “[Live 2 min]” or “[POI 15s]”. A POI with no "
      "figures takes 0:30. A hold takes exactly its time at any pace, in the section that it "
      "stands in, and comes before a sentence that it interrupts. A heading with a hold under it "
      "isn’t joined to the next. A live hold is something to say, so it can deliver a point, but a "
      "section with only POIs left is “Nothing said”. Strike a hold as you would a sentence. Adding "
      "one on the form, or changing its length, writes the line in the draft."
    </Note>
    <Note title="Room">
      "A hold’s room is the most whole seconds that it could take, with all else unchanged, and "
      "have every later point heard. Those are the points in the tally that have something to say, "
      "and whose sections contain or follow the hold. “No room” means that even a second is too "
      "long, and with no later point nothing is shown. Holds share their room, so lengthening one "
      "leaves less for another."
    </Note>
    <Note title="Protected time">
      "This is the time at each end of the speech when no point of information may be offered, "
      "and 0:00 means none. One light rule falls that long after the start, and another that long "
      "before the bell. A standing POI is flagged if it begins before the first, or at or after "
      "the second. If protected time is half the limit or more, there are no light rules and every "
      "standing POI is flagged. A flag changes no time or stamp."
    </Note>
    <Note title="Striking a section">
      "“Strike section”, beside a heading in Part B, strikes every sentence and hold in that "
      "section and under its subheadings, as if you had clicked each. Once none stands, it reads "
      "“Restore section”, and brings back only what “Strike section” struck there, so your earlier "
      "cuts stay. If several such clicks made its cuts, its subheadings’ included, it brings back "
      "the latest click’s, and if none did, it brings them all back. Each click is one step to "
      "undo. Stage directions and links stay, and a continuation that stands apart is a section of "
      "its own. Striking the section that delivers a promise doesn’t withdraw it, so its point is "
      "“Nothing said” until you strike the promise too. A section with no sentence or hold has no "
      "button."
    </Note>
    <Note title="Links">
      "A promise is linked to the heading that shares the most of its key words, leaving out any "
      "that other promises use too. Failing that, it goes to a section whose first sentence "
      "repeats them, or whose heading is only its number. No link is found to a conclusion, or to "
      "any subheading under one. That’s a heading such as Conclusion, Conclusions, Summary, "
      "Closing statement, Closing remarks or Concluding remarks. A rebuttal, or another argument’s "
      "label, delivers a point only if nothing else matches. A promise that’s linked to a "
      "subheading goes by that part alone. This goes by words and not by meaning, so check each "
      "link, and use Relink to overrule it."
    </Note>
    <Note title="Stamps">
      "A point is heard if its section ends before the bell, and ending on the bell is too late. "
      "It’s cut short if the section has only begun by then, and never reached if it hasn’t. It’s "
      "flagged if it has no section, or if nothing is left in its section to say. A cut saves a "
      "point only if it comes from above the end of that section, and leaves some of it standing."
    </Note>
    <Note title="Times">
      "Each syllable is a beat, with one more for a comma and two for a full stop. “1 000 000” is "
      "one number, as if it had commas. The sample passage gives the length of this student’s "
      "beat. The margin is a stopwatch, rounded down to the second. A sentence’s length and the "
      "time saved are rounded down too. All of this is an estimate, for English, with no allowance "
      "for nerves, or for interruptions that have no hold, so leave a little to spare."
    </Note>
  </dl>
}

view Note(title: Str, children: view()) {
  <div><dt class="caption">{title}</dt><dd>children()</dd></div>
}
