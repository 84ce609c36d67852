# Notes

## Open questions
SPEC.md is a brief. Each question has the answer that the program gives today.

- **What are the institution's tables?** None were given, so they are an input. Those in examples/
  are made up, and an ethics office has to write its own.
- **Can ordinary fields identify someone together,** as a birth date and a postcode can? Not here.
  The tables class each field by itself, so a field that's risky in combination has to be classed as
  identifying or linking.
- **Do teams work together?** No. If it takes the files of two teams to reach a name, the data counts
  as de-identified. Two teams that share staff have to be declared as one.
- **Whose level decides a group's forms?** The whole study's, even if the group only takes part in an
  exempt activity, since the study is reviewed as a whole.

## Rules that must always hold
1. A study's level is never lower than that of any activity within it.
2. Data counts as identifiable whenever one team can join it to names through the declared files,
   however long the chain, and only then.
3. No activity escapes full review unless it meets every condition of an exemption category.
4. Each required form is listed exactly once per participant group, and no other form is listed.
5. A suggested redesign really gives the level that it promises.
6. A misspelled or missing part of a description is refused, and never lowers the level.
