# Notes

## Open questions
- **Does an earlier draft of a deleted file count as "removed from that path"?** A plan was edited
  and later deleted, and the stale copy has the version from before the edit. We say yes, and set it
  aside: it was at that path, it isn't new work, and its file was discarded.
- **What tells a flood from an intentional restore that nobody marked?** The spec doesn't say. We go
  by how many files came back together, and by whether they were copied or moved. So a whole folder
  that's copied back from a backup counts as a flood until it's marked.
- **Does a mark belong to the path or to the contents?** We say the path, for good. It outlasts edits
  and later deletions, and doesn't follow a rename.

## Rules that must always hold
1. A file is set aside only if the same contents were at that path before, and the file was then
   deleted or moved.
2. My new and edited files stay where I put them, even inside a folder that came back, and even if I
   save one while the program is at work.
3. A file that I marked as restored on purpose is never questioned again.
4. Nothing is destroyed. Whatever fails, and whenever the power goes, each file is either in its
   place or set aside, from where I can have it back.
5. What the program couldn't read isn't taken for deleted.
6. The age that's reported is that of the past state that the batch resembles most.
