# Notes

## Open questions
- SPEC.md says that polygon number settles ties, but not which way. Here the lower number wins.
- A tie is any exact tie at a pixel's centre. So where a hidden wall butts against the back of a visible one, and the joint falls exactly on pixel centres, the hidden wall shows there if its number is lower. Should numbers settle only ties between polygons in one plane?

## Rules that must always hold
1. Each pixel shows the nearest polygon. If several are equally near, it shows the one with the lowest number.
2. Each pixel is written exactly once in a frame, and nothing that's hidden is textured.
3. No wall silently disappears. When the span pool fills, I get the same picture from shorter bands, or a refusal and no picture.
4. The order in which I pass the polygons changes nothing.
5. Polygons that share an edge leave no crack between them.
6. The counts add up: the spans kept are the runs inserted, plus those split off, less those discarded.
