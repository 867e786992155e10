# Reviews

## 2027-01-08, at cb8c72e

**Tried on the page:** about 80 drafts and sessions, with text that looks like a heading, a list or a hold, and with the gaps that README.md names. Also striking a section twice, adding and changing holds in a struck one, Undo after pasting over a speech, reloads, two tabs and full storage (which warns). In Chromium, the keyboard, a phone and print.

**Tried on the code, without the page:** about 140 figures and dates, 40,000 drafts of junk (no panic), a hold added to every section of 6,000 random drafts, and a speech of 960 sentences (the work grows about in step with its length).

No proved rule failed, and nothing was wrong with Strike section itself. The bugs are all in how a draft is read.

Each case uses this draft, with a sample time of 150 seconds. The opening ends at 0:11. A " / " stands for a line break.

    First, cost. Second, health.

    Cost
    X

    Health
    Lungs heal.

### Bugs, worst first

**1. A sentence that begins "Point taken:" ends its argument, which is then stamped heard.**

- Input: a limit of 0:18, and X is "Fares rose. / Point taken: pupils walk."
- Right: Cost ends at 0:24 and is cut short, as it is with "Point taken, pupils walk." The line ends like a sentence, so by Part E it's no heading. It needn't be short either, since a paragraph of two sentences does the same.
- Got: Cost is **Heard**, at 0:15, though the bell falls in the rest of it. "Point taken" is a new main section, and those words aren't timed. Strike section on Cost leaves "pupils walk." standing, and Copy as cut has "# Point taken".
- Bold words before a colon do the same, as in "\*\*Remember:\*\* pupils walk." and "\*\*Fares hurt the poor:\*\* pupils walk." Part E and README.md make a heading of that form only for the nine labels, which stay inside their argument.

**2. "Example" isn't read as a label, so an unwritten argument is stamped heard.**

- Input: a limit of 1:00, and X is the empty outline "Claim: / Warrant: / Example:".
- Right: Cost is "Nothing said", as it is with "Examples:". Part E and README.md list Example as a label, with or without an "s".
- Got: Cost is **Heard**, on the sentence "Example:", and the judge hears 2 of 2.
- It's wrong in a written argument too. With a limit of 0:22, and "Fares rose. / Example: / Pupils walk.", Cost should end at 0:20 and be heard. It's cut short at 0:25, and has no subheading to strike. "Example" without its colon is also timed as speech.

**3. A figure that ends a sentence at the start of a line is dropped from the speech.**

- Input: a limit of 0:36, and X is wrapped as text from a PDF is: "The fare is paid by every pupil who is over the age of / 16. They pay the most."
- Right: Cost ends at 0:37 and is cut short, as it is when that's one line. Figures are timed as they'd be spoken, and nothing was struck.
- Got: Cost is **Heard**, at 0:35. The 16 isn't in Part B or Part D, and Copy as cut hands back "…over the age of / - They pay the most." Nothing says that it has gone, though Edit still has it.
- A lone "47. That is how many now walk." loses its 47 too, with no list anywhere near it.

**4. A heading such as "Health reasons" is read as speech.**

- Input: a limit of 0:20, X is "Fares rose.", and the heading "Health" is "Health reasons".
- Right: both points are heard, at 0:15 and 0:19, as with "Health grounds". By Part E, a line of up to 8 words that doesn't end like a sentence is a heading, and README.md's exceptions don't include this one.
- Got: Health is "No section", and Cost is cut short at 0:22, with "Cut 0:03 to save it". "Economic reasons" is missed too, even with a blank line on each side.

### For the owner to decide

Each follows from a rule or a limit in README.md, but could hurt a coach. Those that the owner has already settled are left out. The first three give a false "Heard".

1. **Should a hold that shares its line count, or get the notice?** With a limit of 0:30 and X as "Fares rose.", put "Rebuttal [Live 1:30]" above Cost. It takes no time, there's no notice, and the judge hears 2 of 2. A bold "\*\*[Live rebuttal 1:30]\*\*" also takes no time, and ends the argument that it's in. "[Live rebuttal 1:30]." is timed as a few words.
2. **Should "Cost (continued)" continue "Point 1: Cost"?** It doesn't repeat the whole title, so the point is heard on its first part, though the bell cuts off the continuation.
3. **Should an empty outline at the end of a draft be unwritten?** If Health's only lines are "Claim: / Warrant: / Impact:", the last is timed as speech, and Health is heard.
4. **Should striking a continuation that stands apart give the point back to its first part?** Now it's "Nothing said", though Cost still stands above the rule. The same cut, copied and pasted back in, is heard.
5. **Should an empty subpoint take in the next argument?** If X is "Fares rose. / Subpoint B", then "Subpoint B · Health" is a subheading of Cost. Cost's time includes Health's, and Strike section on Cost strikes Health too.
6. **Should Copy as cut keep a heading that has no text?** A last line with no stop, such as "We want our air back" above "Conclusion", is taken for one. It's then missing from the copy, though nothing was struck.

Seen once in the 6,000 random drafts, and unlikely in a real one: if the opening also promises jobs, and the rest is "Evidence: / ## Health / Fares rose. / Health", adding a POI to the opening turns Health from a subheading into a main section. README.md says that a hold changes no such reading.
