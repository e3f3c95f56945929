# Notes

## Open questions
- SPEC.md says that polygon number settles ties, but not which way. Here the lower number wins.
- A tie is any exact tie at a pixel's centre. So where a hidden wall butts against the back of a visible one, and the joint falls exactly on pixel centres, the hidden wall shows there if its number is lower. Should numbers settle only ties between polygons in one plane?
- Is `pool_size` meant to fix the renderer's memory in advance? Here it limits the spans that a band may have, and so decides the bands and the refusals, but their memory is allocated as it's needed.
- How true must the camera be on very large screens, or at the narrowest and widest views? Its rounding is given below. Less would take a smaller world, or wider and slower arithmetic.
- Will polygons have thousands of corners, or come from files that can't be trusted? Checking one of 40,000 corners takes over ten seconds. The usual quick check would refuse a list of corners that goes round twice, which is accepted here.

## Rules that must always hold
1. Each pixel shows the nearest polygon. If several are equally near, it shows the one with the lowest number.
2. Each pixel is written exactly once in a frame, and nothing that's hidden is textured.
3. No wall silently disappears. When the span pool fills, I get the same picture from shorter bands, or a refusal and no picture.
4. The order in which I pass the polygons changes nothing.
5. Polygons that share an edge leave no crack between them.
6. The counts add up: the spans kept are the runs inserted, plus those split off, less those discarded.

## Other rules
- A pixel is sampled at its centre. A centre that's exactly on an edge belongs to the polygon on its right, or under a level edge, to the one below.
- A polygon whose plane passes exactly through the eye isn't drawn. One with no area is refused when it's made.
- A pixel takes one texel, with no filtering, lighting or transparency. A centre that's exactly between two texels takes the later one, though rounding may decide that in a span that's over about 20,000 texels long.
- The camera's axes are rounded to whole numbers once in each frame. That bends the whole picture alike, most at its corners. With a field of view up to 120 degrees, it's under 0.3 of a pixel at 320 by 240, and from 30 degrees up, under 0.4 at 1920 by 1080. At the narrowest and widest views it's under 2 and 12 pixels. On the largest screen it's about 14 pixels at 90 degrees, and hundreds at the extremes.
- A run is what one polygon covers of one row. `split` counts each time that a run or a span is cut in two, and `discarded` each one that's wholly hidden. Trimming an end counts as neither.
- Polygons are inserted in order of their nearest corners, and then their numbers. The pool has to hold the most spans that a row has on the way, which can be more than it ends with.
- When the pool fills, only the unfinished band is redone, at half its height. The height doubles again after a band that needed at most a third of the pool. Work on a band that was given up is counted only in `retries`.
- A bad camera, a repeated number or a missing texture refuses the frame, even if the polygon is out of sight. Of several faults, the refusal is for the first of those kinds, and names its lowest number. A renderer can go on being used after any refusal.
