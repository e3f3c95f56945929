# Notes

## Open questions
None.

## Rules that must always hold
1. Each pixel shows the nearest polygon that's solid there, through any number of holes, or else the background. If several are equally near, it shows the one with the lowest number, even if they're in different planes.
2. Each pixel is written exactly once in a frame, and nothing that's hidden is textured. Colours are only read once visibility is settled.
3. No wall silently disappears. When the span pool fills, I get the same picture from shorter bands, or a refusal and no picture. So any refusal leaves my own buffer as it was, with no part of a picture in it.
4. The order in which I pass the polygons changes nothing.
5. Polygons that share an edge leave no crack between them.
6. The counts add up: the spans kept are the runs inserted, plus those split off, less those discarded.
7. A hole is never painted, even where rounding decides which texel a pixel takes.
8. Whether a polygon has a hole at a pixel never depends on the pool, the order or the other polygons.
9. A sprite never shows a texel from the opposite edge of its texture.
10. Drawing a new frame and drawing into my own buffer give the same picture and the same counts.
11. No pixel of my buffer that's outside the picture's rectangle is changed.
12. A polygon with holes that's wholly hidden by polygons without holes never gets a frame refused.
13. However large a texel is drawn, its edges are within a fiftieth of a pixel of where the rays put them, and a centre that's exactly between two texels takes the later one, within README.md's limits.
14. A renderer never takes more memory than README.md says, whether it draws a frame or refuses it.

## Other rules
- A pixel is sampled at its centre. A centre that's exactly on an edge belongs to the polygon on its right, or under a level edge, to the one below.
- A polygon whose plane passes exactly through the eye isn't drawn. One with no area is refused when it's made.
- A pixel takes one texel, with no filtering, lighting or blending. Ties are judged by the rounded camera's rays, but on a wall that's square on, a centre that's just short of an edge takes the later texel too, if it's within a thousandth of a pixel and a 256th of a texel. A sprite, or a polygon whose texture has holes, works out each pixel's texel by itself, so within rounding of a texel's edge it may differ from the same polygon with no holes.
- The camera's axes are rounded to whole numbers once in each frame. That bends the whole picture alike, most at its corners. With a field of view up to 120 degrees, it's under 0.3 of a pixel at 320 by 240, and from 30 degrees up, under 0.4 at 1920 by 1080. At the narrowest and widest views it's under 2 and 12 pixels. On the largest screen it's about 14 pixels at 90 degrees, and hundreds at the extremes.
- A run is all that one polygon's outline covers of one row. `split` counts each time that a run or a span is cut in two, by a hole or by something nearer, and `discarded` each one that has nothing left. Trimming an end counts as neither. Looking up a hole isn't a texel read.
- Each piece that holes leave of a run is a span in the pool. The pool limits spans, not bytes.
- A sprite's foot runs from its point minus h to its point plus h. h is half the width along the camera's rightward direction by yaw alone, with x and y each rounded to a whole number, halves away from zero. So an odd width comes out 1 wider when it's square on. Of several faults, making one fails for the first of the width, the height, the yaw and the corners.
- Polygons without holes are inserted first, and then those with holes, each in order of their nearest corners and then their numbers. The pool has to hold the most spans that a row has on the way, which can be more than it ends with. That includes solid polygons that only one with holes hides.
- When the pool fills, only the unfinished band is redone, at half its height. The height doubles again after a band that needed at most a third of the pool. Work on a band that was given up is counted only in `retries`.
- Bands are first chosen for the polygons without holes, as if there were no others. If the outline of one with holes is then seen in a band, the band's spans are set aside, and its rows are done in shorter bands of their own as needed, by the same rule. Each of those starts with its rows of the spans that were set aside, and its height carries over from the last such band. `bands` counts those that are painted, and `retries` both kinds.
- A bad camera, a repeated number or a missing texture refuses the frame, even if the polygon is out of sight. Of several faults, the refusal is for the first of those kinds, and names its lowest number. A renderer can go on being used after any refusal.
- A picture that doesn't fit its buffer is refused ahead of all of those. That's a failure of its own type, and not a new case of `Refusal`, so a program that matches on every refusal still builds.
- A pool that's narrower than the screen may be refused at any row. So before drawing into a buffer with one, every band is tried without painting it. That trial is in no count, not even `retries`.
