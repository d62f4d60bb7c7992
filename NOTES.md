# Notes

## Open questions
The spec leaves these open. Each has the answer that the program uses for now.
- **Is bone denser than the stone?** It can be either. The program takes it to be denser, unless it's told that it's lighter.
- **What counts as touching?** Cells that share a face, an edge or a corner, so that a thin, slanting plate of bone stays in one piece.
- **What is noise?** A fragment of fewer than 8 cells, unless the preparator chooses another size. It counts as stone in the maps, so a real splinter that small gets no protection from them.
- **What if the densities fall into three groups,** as with air around the block? The program doesn't guess which is bone. It says so and asks.

## Rules that must always hold
1. Every bone cell belongs to exactly one numbered fragment, and no other cell belongs to any. Bone cells that touch are in the same fragment.
2. No bone goes missing. The fragments that are kept and those dropped as noise add up to all the bone cells.
3. When the densities show no clear split, I'm told so and asked for a threshold. I never get a guess.
4. Changing the viewpoint never changes a fragment's volume.
5. If I chip away only as much rock as the map shows, I never cut into a kept fragment.
6. My readings are never overwritten, and a damaged file is refused and not half read.
