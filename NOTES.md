# Notes

## Open questions
- SPEC.md doesn't say what happens when the text around the lists changes after an export. Here a combination keeps its number, its run is called *outdated*, and its file is replaced only if the user asks.
- Is a file still needed if it was exported and has since left the folder? It may have been lost, or moved to the cluster. Here it's called *missing*, and is written again unless the user says not to.

## Rules that must always hold
1. The count that I see is the number of different combinations that my exclusions permit.
2. Lists that I tie advance together, and tied lists of different lengths are refused.
3. A combination that I've exported keeps its run number, however I extend or reorder the lists.
4. No two combinations of a sweep share a run number, and the number of a run that I dropped isn't given to another.
5. An export writes only the files that are still needed, and never destroys one.
6. The file that's exported is the one that I previewed.
7. What I've typed isn't lost unless I say so.
