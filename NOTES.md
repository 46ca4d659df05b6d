# Notes

## Rules that must always hold
1. No folder is out for editing on two drives at once, including through a parent folder.
2. While a cue is out, its originals are read-only. When it's home, they have their old modes again.
3. My edits, additions and deletions come home, but never over something that changed in the studio.
4. Changes to reference copies never overwrite the studio's files.
5. Work from a written-off drive goes beside the current cue for review, and never into it.
6. No work leaves a drive until it's safe somewhere else, even if the drive is pulled or the power fails.
