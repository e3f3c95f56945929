# Reviews

## 2027-01-08, at 1371d7c
One small bug, which is a wrong texel at an exact tie. No lost wall, panic, stray write or very slow frame was found.

### Bug: a centre that's exactly between two texels takes the earlier one, on a receding wall
- **Input.** A screen of 320 by 240, a pool of 320, and the default camera at (0, 0, 0). One polygon, with the corners (8, 0, 64), (8, 0, -64), (8, 4096, -64) and (8, 4096, 64). Its tile has `top_left` (8, 0, 64), `top_right` (8, 64, 64) and `bottom_left` (8, 0, -64). Its texture is 64 by 1, with the texels 0 to 63 and no key, so there's one texel for each unit of y.
- **The right answer.** The pixel (160, 120) is 0. Its ray meets the wall at exactly y = 2,560, where a copy of the texture starts. NOTES.md says that such a centre takes the later texel, and only excuses spans that are over about 20,000 texels long. This one is about 2,550.
- **What it did.** That pixel is 63. The same happens with the wall at x = 1, in a span of 320 texels, and with the wall at x = 24, at the pixel (161, 120).
- **Harm.** Very little: only pixels next to the vanishing point were wrong, and they're within README.md's tolerance.

### Gaps for the owner to decide
1. **A much enlarged texture is shifted, and shows a stripe of its opposite edge.** README.md allows a hundredth of a texel, or half that with holes, and this is within both. But it can be whole columns of pixels, and it moves holes too. These are the ticket's panel at 80, which holds exactly one copy of its texture:

   | Texture | Screen | A row, by the rays | The row that's drawn |
   |-|-|-|-|
   | `AB` | 320 by 240 | 160 A, 160 B | 159 A, 160 B, 1 A |
   | `AB` | 1920 by 1080 | 960 A, 960 B | 956 A, 960 B, 4 A |
   | `ABCDEFGH` | 1920 by 1080 | 240 of each | 239 A, 240 each of B to H, 1 A |
   | `A.` with the key `.`, before the wall `w` | 320 by 240 | 160 A, 160 w | 159 A, 160 w, 1 A |

   So the last grate has a solid line down its open side, which hides the wall. A sprite is shifted as far, but has no stripe. Should the tolerance be limited to a part of a pixel too?
2. **The camera's rounding on the largest screen is somewhat more than NOTES.md says.** At 16,384 by 16,384, with a yaw, pitch and roll of 225, 9 and 315 and a view of 90 degrees, a corner is 19 pixels out, against "about 14". With 143, 32 and 301 and a view of 179 it's 1,550, against "hundreds". The figures for 320 by 240 and 1920 by 1080 held. Is that accurate enough?

### What was tried, and found right
- **About 45,000 random scenes against a new ray caster,** which shares only the camera's rays, and takes a polygon's holes from drawing it alone. They had up to 1,500 polygons, with shared planes, slivers, repeated corners, sprites and holes, on screens up to 16,384 long, with and without AVX-512. Each pixel's polygon and all five counts were exact, and each texel was within README.md's tolerance.
- **Pools and buffers, on each of those scenes.** A pool of just what the fullest row needs drew the picture, and one less was refused. `draw_into`, with the polygons reversed, gave the same picture and counts, changed nothing outside its rectangle, and nothing at all when refused.
- **Odd input,** from a project that added the package: strides, columns and rows from the least Int to the greatest, pools of 0 and 2^56, polygons of 0 to 3 equal corners, extreme numbers and sprite widths, and pixels that are records, arrays, floats, Bools or u64s. README.md's three examples run.
- **Heavy scenes,** up to 3840 by 2160: eight layers of noisy holes, 1,000 sparse sprites, 10,000 tied polygons and 250,000 small ones. The slowest frame took 1.4 s.
- **Not tried:** any processor but x86-64, and README.md's figures for time and memory.

## 2027-01-08, at 730c0e1
A second review, of what the first left out. No new bug was found. The first review's bug and gaps are still open, since no code has changed.

### Gaps for the owner to decide
All three are about the cost of holes, and the one that most hurts a game is first.

1. **A large polygon with holes is slow even when it's wholly hidden.** Take the level of demo/walk.stet, `Maze(10)`, and add one level square above its ceilings, from (0, 0, 500) to (10240, 10240, 500), as a canopy or a cloud layer would be. Give it the demo's grate, with one copy to each 112 by 136 units. None of it is ever seen, and the pictures are the same. These are for 1,000 frames along the walk, at 320 by 240:

   | Pool | No square | A solid square | With holes |
   |-:|-:|-:|-:|
   | 4,096 | 0.3 ms | 0.3 to 0.4 ms | 3.8 to 4.6 ms |
   | 320 | 0.3 ms | 0.3 ms | 1.5 ms |
   | 100 | 0.6 ms | 0.5 ms | about 3 ms, and 25 frames refused |

   README.md and NOTES.md allow this, since polygons go in by their nearest corners, and the square has one behind the eye. But the ticket for holes (98d5519) said that one "hidden behind a wall should cost about what a solid one does", and README.md only times the case where it does. Should that hold for large polygons too?
2. **With holes, a small pool doesn't keep memory small.** At 320 by 240, with 16-bit pixels and a pool of 320, draw one wall that fills the screen, with a texel to each pixel and a random half of its 64 by 64 texels as holes. `draw_into` needs 317 KB besides the buffer, against 33 KB with no holes. README.md's most for a span, 300 bytes, would add only 96 KB. A pool of 10 needs the same 317 KB, just to refuse the frame. NOTES.md says that the pool limits spans and not bytes, but a handheld that's sized from README.md could run out. Should README.md give this cost, or should the pool bound it?
3. **Hidden polygons behind a fine grille are slow, and most of all with a small pool.** At 1920 by 1080, fill the screen with a grille whose every other column of pixels is a hole. Behind it put 2,000 solid rectangles, at y = 4,000 to 5,999, with x from -3,900 to 3,900 and z from -4,000 to 4,000, so the first hides the rest. With a pool of 1,920 the frame takes 11 s, against 0.7 s with just the first rectangle, 0.6 s with a very large pool, and 0.013 s with no grille. Few games would have such a scene. Is it worth a warning?

### What was tried, and found right
- **The camera, which the first review's ray caster shared.** 2 million pixels of 2,000 random scenes, with holes, sprites, one-sided polygons, tiles out of their planes and corners that go round twice, were compared with a ray caster that has its own unrounded camera. 99.7% were the same, and the rest were within a tenth of a pixel, given README.md's tolerance for texels.
- **Known answers.** About 1,500 walls with exactly 1, 2 or 3 texels to a pixel, with and without holes, on 15 screens and at right angles of yaw, pitch and roll. All were exact, ties included, except on a screen of 3 by 16,384, where the camera's rounding comes to about a pixel.
- **Other builds.** 18,000 random frames gave the same pixels, counts and refusals as a plain build, with `--min`, with `--no-avx512` and as Wasm. So did 6,000 of them with `--dev`, 1,800 as JavaScript, and 1,200 under valgrind, which reported nothing. In each, a renderer that was reused, even after refusals, drew into a buffer just what a new one gave as a frame.
- **A user's release.** A project that adds the package, with a record as its pixel, passes `stet release`. It drew the same from 32 tasks, and from a copy of a renderer.
- **README.md's figures.** The walk's memory is within about a tenth of them. Times were 1 to 2 times its figures, on a machine whose speed drifted. `draw_into` took from 14% less to 6% more than a draw and a copy, and was quicker in 12 of 14 timings. The demo's picture looks right, and slow/holes.stet passes.
- **Other heavy scenes,** with small and large pools, and with and without roll: tile maps, grass, rain, forests of sprites, tied bars, and 20,000 slices that meet under the eye. The slowest frames took about 20 s, for 100 layers of noisy holes at 1920 by 1080.
- **Not tried:** running on ARM or RISC-V, though it builds for both. This machine has no runtime for building for Windows or a Mac.
