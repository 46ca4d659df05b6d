# Reviews

## 2027-01-08, at 5bbd473

### What I tried
All of it was on the built program, on ext4 and tmpfs. "The composer" below is root without its capabilities, as in test/owners.sh, and "someone else" is another owner set by `chown`.

- About 2,600 random histories of three drives, with edits, moves, links, hard links, changes of kind, new folders and every command. About 1,000 more had kills and I/O errors at system calls. I saw no lost work, panic, original left in the wrong state, or dry run that differed from its check-in.
- Names that aren't UTF-8, hold a newline or have 255 bytes; 300 nested folders; odd times and due dates; a studio and a drive reached through links; records cut short; a write that fails partway; and two drives returning the same new folder at once.
- 100,000 files in cues with 300,000 reference files (one run each). No command took over 42 s. A check-in with no changes took 2 s for one loan, and 39 s for the same files as 400 loans.
- Not tried: FAT, a disk that ignores case, a network disk, or a real power cut.

### Bugs
**1. One folder that can't be removed from a drive holds up all the other work on it.** The session's engineer records into a lent cue, under their own account:

    takeaway lend studio red cues/1m1 cues/1m2
    mkdir red/cues/1m1/stems; echo x > red/cues/1m1/stems/s; chown -R 1234 red/cues/1m1/stems
    echo edit > red/cues/1m2/score
    takeaway return studio red             # 1m1 comes home, then exit 1
    takeaway return studio red cues/1m2    # exit 1
    takeaway check-in studio red           # exit 1

Each says only `red/cues/1m1/stems/s: access is denied`, and 1m2's edit doesn't come home. `status red` says to run the return again, which fails the same way. Renaming `red/cues/1m1` gets past it, but nothing says so. A new folder that's someone else's does the same, and stops `lend` too.

The right answer is to say that 1m1 is home but couldn't be removed, and to let 1m2 be returned or checked in. Nothing is wrong with 1m2, and SPEC.md promises partial returns. README.md only asks for root when the *studio's* files have several owners.

**2. A lend by root leaves a drive that the composer can't fully use.** README.md says to run as root if the studio has several owners. With `studio` and `red` both owned by 1234, root's `lend studio red cues/1m1` gives the cue to 1234, but makes `red/cues` and `red/.takeaway/incoming` root's, with mode 755. I then gave those two folders to someone else on a drive with 1m1 and 1m2, and acted as the composer:
- `mkdir red/cues/1m3`, the ticket's own example, is denied.
- `lend studio red --ref sounds` fails with "access is denied".
- `pass red blue cues/1m1` gives blue the loan, but exits 1 with `red/cues/1m1: access is denied`. From then on `status red`, `check-in studio red` and `return studio red cues/1m2` all fail with that line.

All of these should work. The drive and the cues are the composer's, and only folders that the program made are in the way.

**3. A return can leave a new folder behind without a word.** README.md says that a return "points out those beside what it returned", and the ticket says that such a folder may be at the top of the drive.

    mkdir studio/song; takeaway lend studio red song
    mkdir red/song2; echo x > red/song2/s
    takeaway return studio red

It prints only `returned song from red`. It should add `song2 isn't in any lent folder, and stays on red`, as it does one level down. Someone who relies on that line may wipe the drive with the only copy on it.

### For the owner to decide
I saw each of these. They follow README.md or NOTES.md, or neither covers them, but they could hurt.

Work can be lost:
- **Returning a backup of a drive undoes later check-ins.** Lend, `cp -a red backup`, edit the score and add a take on red, check in, and lose red. `return studio backup` deletes the take and puts the old score back, with nothing for review. Neither is left anywhere.
- **An unchanged copy is removed even if it's the last one.** That happens to a reference copy after the studio's `sounds` is deleted, and to a written-off cue after the studio's folder is emptied. There's no warning.
- **"red carries nothing" is said of a drive that holds a new folder.** Lend 1m1, make `red/cues/1m3`, pass 1m1 to blue, and `return studio red`. No command mentions 1m3.
- **A save just before a file's removal is lost,** as README.md says. I held the removal back with strace, and the return exited 0 with the old contents.
- **Extended attributes don't come home** with a new folder's files, and the drive's files are then removed.

Private files can become readable:
- **After `chmod -R 700 red`, files come home readable by everyone.** That makes the drive's records executable, so it's taken for one that doesn't keep modes. A new folder with modes 700 came home as 755 and 644. So did one made later with 700 and 600. The ticket says "Private files stay private", so I'd look at this one first.
- A new folder with mode 744, whose files others can't open, comes home as 755, and they can.
- A new file whose access control list shuts out its group comes home as a plain 640, which lets the group read it.
- A lent file that's edited and set to 600 comes home as 644.
- If `studio/cues` is 700, a lend makes `red/cues` as 755, so others can read the cue on the drive.

Other:
- If a cue's parent is renamed while it's out, a write-off leaves the cue read-only for good, and says so.
- Returning a lent cue that was renamed on the drive, as a new folder, leaves the old loan out. A plain `return` then stops at it, advising "Put it back", until it's written off.
- A `cp -a` of a cue that's out can be lent to a second drive. If a cue that's out is deleted, unrelated new folders can be refused as "already out under its old name".
- If a lend or a pass is killed, and a folder is then made where its copy was to appear, running it again fails with "it already exists". After a lend, so do returns from that drive.
- `return` still says "isn't on red" of a loose file or link that's there.
