# Notes

## Rules that must always hold
1. Each pixel shows the nearest polygon that's solid there, through any number of holes, or else the background. If several are equally near, it shows the one with the lowest number, even if they're in different planes.
2. Each pixel of the picture is written exactly once in a frame, and no other pixel of the caller's buffer is changed. Nothing that's hidden is textured, and colours are only read once visibility is settled.
3. No wall silently disappears. When the span pool fills, shorter bands give the same picture, or the frame is refused. Any refusal gives no picture, and leaves the caller's buffer as it was.
4. The order of the polygons changes nothing, and drawing into a buffer gives the same picture and counts as drawing a new frame.
5. Polygons that share an edge leave no crack between them.
6. The counts add up: the spans kept are the runs, plus those split off, less those discarded.
7. A hole is never painted, even where rounding decides which texel a pixel takes. Whether a polygon has a hole at a pixel never depends on the pool or the other polygons.
8. A polygon with holes that's wholly hidden by polygons without holes never gets a frame refused.
9. However large a texel is drawn, its edges are within a fiftieth of a pixel of where the rays put them, and a centre that's exactly between two texels takes the later one, within README.md's limits. A sprite never shows a texel from the opposite edge of its texture.
10. A renderer never takes more memory than README.md says, whether it draws a frame or refuses it.

## Other rules
**Pixels and texels**
- A pixel is sampled at its centre. A centre that's exactly on an edge belongs to the polygon on its right, or under a level edge, to the one below.
- A polygon whose plane passes exactly through the eye isn't drawn.
- Ties between texels are judged by the rounded camera's rays. But on a wall that's square on, a centre that's just short of an edge takes the later texel too, if it's within a thousandth of a pixel and a 256th of a texel.
- A sprite, or a polygon whose texture has holes, works out each pixel's texel by itself. So within rounding of a texel's edge, it may differ from the same polygon with no holes.
- The camera's axes are rounded to whole numbers once in each frame. That bends the whole picture alike, most at its corners. These figures are how far a corner can be out across or down, and not in a straight line.
  - At 320 by 240, it's under 0.3 of a pixel with a field of view up to 120 degrees, and under 2 pixels with any.
  - At 1920 by 1080, it's under 0.4 of a pixel from 30 to 120 degrees, and under 12 pixels with any.
  - On the largest screen, it's about 14 pixels at 90 degrees, and about 1,100 at 179. In a straight line, those are 19 and about 1,550.

**Sprites**
- A sprite's bottom edge runs from its foot minus h to its foot plus h. h is half the width along the camera's rightward direction by yaw alone, with x and y each rounded to a whole number, halves away from zero. So an odd width comes out 1 wider when it's square on.
- Of several faults, making a sprite fails for the first of the width, the height, the yaw and the corners.

**Counts, bands and refusals**
- `split` counts each time that a run or a span is cut in two, by a hole or by something nearer, and `discarded` each one that has nothing left. Trimming an end counts as neither. Work on a band that was given up is counted only in `retries`, and the trial that `draw_into` makes with a narrow pool is in no count at all.
- Polygons without holes are inserted first, and then those with holes, each in order of their nearest corners and then their numbers. The pool has to hold the most spans that a row has on the way, which can be more than it ends with. That includes solid polygons that only one with holes hides.
- When the pool fills, only the unfinished band is redone, at half its height. The height doubles again after a band that needed at most a third of the pool.
- Bands are first chosen for the polygons without holes, as if there were no others. If the outline of one with holes is then seen in a band, the band's spans are set aside, and its rows are done in shorter bands of their own as needed, by the same rule. Each of those starts with its rows of the spans that were set aside, and its height carries over from the last such band. `bands` counts those that are painted, and `retries` both kinds.
- A bad camera, a repeated number or a missing texture refuses the frame, even if the polygon is out of sight. Of several faults, the refusal is for the first of those kinds, and names its lowest number. A renderer can go on being used after any refusal.
