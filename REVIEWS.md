# Reviews

## 2027-01-08, at 1371d7c
One small bug, which is a wrong texel at an exact tie. No lost wall, panic, stray write or very slow frame was found.

### Bug: a centre that's exactly between two texels takes the earlier one, on a receding wall
- **Input.** A screen of 320 by 240, a pool of 320, and the default camera at (0, 0, 0). One polygon, with the corners (8, 0, 64), (8, 0, -64), (8, 4096, -64) and (8, 4096, 64). Its tile has `top_left` (8, 0, 64), `top_right` (8, 64, 64) and `bottom_left` (8, 0, -64). Its texture is 64 by 1, with the texels 0 to 63 and no key, so there's one texel for each unit of y.
- **The right answer.** The pixel (160, 120) is 0. Its ray meets the wall at exactly y = 2,560, where a copy of the texture starts. NOTES.md says that such a centre takes the later texel, and only excuses spans that are over about 20,000 texels long. This one is about 2,550.
- **What it did.** That pixel is 63. The same happens with the wall at x = 1, in a span of 320 texels, and with the wall at x = 24, at the pixel (161, 120).
- **Harm.** Very little: only pixels next to the vanishing point were wrong, and they're within README.md's tolerance.

### Gaps for the owner to decide
1. **A much enlarged texture is shifted, and shows a stripe of its opposite edge.** README.md allows a hundredth of a texel, or half that with holes, and this is within both. But it can be whole columns of pixels, and it moves holes too. These are the ticket's panel at 80, which holds exactly one copy of its texture:

   | Texture | Screen | A row, by the rays | The row that's drawn |
   |-|-|-|-|
   | `AB` | 320 by 240 | 160 A, 160 B | 159 A, 160 B, 1 A |
   | `AB` | 1920 by 1080 | 960 A, 960 B | 956 A, 960 B, 4 A |
   | `ABCDEFGH` | 1920 by 1080 | 240 of each | 239 A, 240 each of B to H, 1 A |
   | `A.` with the key `.`, before the wall `w` | 320 by 240 | 160 A, 160 w | 159 A, 160 w, 1 A |

   So the last grate has a solid line down its open side, which hides the wall. A sprite is shifted as far, but has no stripe. Should the tolerance be limited to a part of a pixel too?
2. **The camera's rounding on the largest screen is somewhat more than NOTES.md says.** At 16,384 by 16,384, with a yaw, pitch and roll of 225, 9 and 315 and a view of 90 degrees, a corner is 19 pixels out, against "about 14". With 143, 32 and 301 and a view of 179 it's 1,550, against "hundreds". The figures for 320 by 240 and 1920 by 1080 held. Is that accurate enough?

### What was tried, and found right
- **About 45,000 random scenes against a new ray caster,** which shares only the camera's rays, and takes a polygon's holes from drawing it alone. They had up to 1,500 polygons, with shared planes, slivers, repeated corners, sprites and holes, on screens up to 16,384 long, with and without AVX-512. Each pixel's polygon and all five counts were exact, and each texel was within README.md's tolerance.
- **Pools and buffers, on each of those scenes.** A pool of just what the fullest row needs drew the picture, and one less was refused. `draw_into`, with the polygons reversed, gave the same picture and counts, changed nothing outside its rectangle, and nothing at all when refused.
- **Odd input,** from a project that added the package: strides, columns and rows from the least Int to the greatest, pools of 0 and 2^56, polygons of 0 to 3 equal corners, extreme numbers and sprite widths, and pixels that are records, arrays, floats, Bools or u64s. README.md's three examples run.
- **Heavy scenes,** up to 3840 by 2160: eight layers of noisy holes, 1,000 sparse sprites, 10,000 tied polygons and 250,000 small ones. The slowest frame took 1.4 s.
- **Not tried:** any processor but x86-64, and README.md's figures for time and memory.
