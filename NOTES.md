# Notes

## Open questions
- **Is this the stockroom's real format?** SPEC.md gives no grammar, and no C module came with it. So the format and the old module are both written here. If a real module exists, it should take this one's place, and the comparison will then show where the new reader has to change.
- **Which font does the printer have?** SPEC.md doesn't say. Text is measured with widths close to Helvetica's, for Western European letters.
- **How wide is a barcode's blank margin?** SPEC.md doesn't say. At the two ends it's what the standards ask for. They ask for none above and below, but SPEC.md says "around", so there it's two narrow bars.

## Rules that must always hold
1. Every box has the same position and rotation, in whole printer dots, as the old reader gives it.
2. A setting lasts until it's changed.
3. A label is refused if text crosses its edge.
4. A label is refused if text enters the blank margin around a barcode.
5. A label is refused if two fields print on the same spot, or if a barcode wouldn't scan.
6. A label that would print cleanly is never refused.
7. Every product that won't print cleanly is named. None is skipped.
