# Notes

## Open questions
- SPEC.md gives no input format. The officer writes one text file, with a rule or a dated event on each line.
- SPEC.md doesn't say what makes a rule ambiguous. Here it's wording that has several readings, or two lines that settle one matter differently.

## Rules that must always hold
1. The leave that I earned equals what I took, what expired and what remains, exactly.
2. My leave that expires soonest is spent first.
3. A change in my working hours never alters what I earned before it.
4. An ambiguous rule is reported, and never settled silently.
5. If I take the leave that the report lists by the dates that it gives, I lose none.
6. A worked example is called correct only if the rules give its figure.
