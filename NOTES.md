# Notes

## Open questions
- Does "never exposes deleted contents" also mean erasing them from the disk? It's taken to mean
  that no command ever gives them back. They stay in the file's free pages until those are reused,
  where someone who reads the raw file could find them.

## Rules that must always hold
1. Once I'm told that a commit is done, it's all there, whenever the program is killed or the power
   fails.
2. Changes that I didn't commit vanish completely. I never see part of a commit.
3. A dossier reads back exactly what I wrote, and changing one never changes another.
4. Holes and extensions read as zeros. What was deleted or cut off never comes back, in any dossier.
5. A page is never treated as free, or written over, while a committed dossier still reaches it.
6. A hole takes no data pages, and freed pages are used again before the file grows.
7. If the file is damaged, I'm told so. I'm never given wrong bytes.
