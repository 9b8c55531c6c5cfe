# Notes

## Open questions
- **What if two equal priorities collapse with a third?** SPEC.md groups two fields exactly when their values differ and their truncated values are equal. With a = 0x40, b = 0x40 and c = 0x48 at four bits, that groups a with c and b with c, but not a with b, which no flat list of fields can say. So a group lists distinct priorities, each with the paths of the fields that hold it. Two fields are "grouped together" when they're under different priorities of one group.
- **Which rule marks a priority?** SPEC.md doesn't say. Here it's a `where` condition whose message is "priority".
- **What if truncation breaks one of the record's own rules,** such as `where uart < spi`? No such record can exist, so the check fails and names the rule.

## Rules that must always hold
1. A truncated priority keeps the top bits of the original, and the rest are clear.
2. A priority that was lower than another is no higher after truncation.
3. Two fields are grouped together exactly when their values differ and their truncated values are equal. So no order is lost without a warning, and no warning is false.
4. At the full width of eight bits, the record is unchanged and nothing is flagged.
5. No marked field is missed, however deep it is, and each is reported by its own path.
6. Nothing but a priority is ever changed.
