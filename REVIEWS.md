# Reviews

## 2027-01-08, at 5bbd473

### What I tried
All of it was on the built program, on ext4 and tmpfs. "The composer" below is root without its capabilities, as in test/owners.sh, and "someone else" is another owner set by `chown`.

- About 2,600 random histories of three drives, with edits, moves, links, hard links, changes of kind, new folders and every command. About 1,000 more had kills and I/O errors at system calls. I saw no lost work, panic, original left in the wrong state, or dry run that differed from its check-in.
- Names that aren't UTF-8, hold a newline or have 255 bytes; 300 nested folders; odd times and due dates; a studio and a drive reached through links; records cut short; a write that fails partway; and two drives returning the same new folder at once.
- 100,000 files in cues with 300,000 reference files (one run each). No command took over 42 s. A check-in with no changes took 2 s for one loan, and 39 s for the same files as 400 loans.
- Not tried: FAT, a disk that ignores case, a network disk, or a real power cut.

### Bugs
**1. One folder that can't be removed from a drive holds up all the other work on it.** The session's engineer records into a lent cue, under their own account:

    takeaway lend studio red cues/1m1 cues/1m2
    mkdir red/cues/1m1/stems; echo x > red/cues/1m1/stems/s; chown -R 1234 red/cues/1m1/stems
    echo edit > red/cues/1m2/score
    takeaway return studio red             # 1m1 comes home, then exit 1
    takeaway return studio red cues/1m2    # exit 1
    takeaway check-in studio red           # exit 1

Each says only `red/cues/1m1/stems/s: access is denied`, and 1m2's edit doesn't come home. `status red` says to run the return again, which fails the same way. Renaming `red/cues/1m1` gets past it, but nothing says so. A new folder that's someone else's does the same, and stops `lend` too.

The right answer is to say that 1m1 is home but couldn't be removed, and to let 1m2 be returned or checked in. Nothing is wrong with 1m2, and SPEC.md promises partial returns. README.md only asks for root when the *studio's* files have several owners.

**2. A lend by root leaves a drive that the composer can't fully use.** README.md says to run as root if the studio has several owners. With `studio` and `red` both owned by 1234, root's `lend studio red cues/1m1` gives the cue to 1234, but makes `red/cues` and `red/.takeaway/incoming` root's, with mode 755. I then gave those two folders to someone else on a drive with 1m1 and 1m2, and acted as the composer:
- `mkdir red/cues/1m3`, the ticket's own example, is denied.
- `lend studio red --ref sounds` fails with "access is denied".
- `pass red blue cues/1m1` gives blue the loan, but exits 1 with `red/cues/1m1: access is denied`. From then on `status red`, `check-in studio red` and `return studio red cues/1m2` all fail with that line.

All of these should work. The drive and the cues are the composer's, and only folders that the program made are in the way.

**3. A return can leave a new folder behind without a word.** README.md says that a return "points out those beside what it returned", and the ticket says that such a folder may be at the top of the drive.

    mkdir studio/song; takeaway lend studio red song
    mkdir red/song2; echo x > red/song2/s
    takeaway return studio red

It prints only `returned song from red`. It should add `song2 isn't in any lent folder, and stays on red`, as it does one level down. Someone who relies on that line may wipe the drive with the only copy on it.

### For the owner to decide
I saw each of these. They follow README.md or NOTES.md, or neither covers them, but they could hurt.

Work can be lost:
- **Returning a backup of a drive undoes later check-ins.** Lend, `cp -a red backup`, edit the score and add a take on red, check in, and lose red. `return studio backup` deletes the take and puts the old score back, with nothing for review. Neither is left anywhere.
- **An unchanged copy is removed even if it's the last one.** That happens to a reference copy after the studio's `sounds` is deleted, and to a written-off cue after the studio's folder is emptied. There's no warning.
- **"red carries nothing" is said of a drive that holds a new folder.** Lend 1m1, make `red/cues/1m3`, pass 1m1 to blue, and `return studio red`. No command mentions 1m3.
- **A save just before a file's removal is lost,** as README.md says. I held the removal back with strace, and the return exited 0 with the old contents.
- **Extended attributes don't come home** with a new folder's files, and the drive's files are then removed.

Private files can become readable:
- **After `chmod -R 700 red`, files come home readable by everyone.** That makes the drive's records executable, so it's taken for one that doesn't keep modes. A new folder with modes 700 came home as 755 and 644. So did one made later with 700 and 600. The ticket says "Private files stay private", so I'd look at this one first.
- A new folder with mode 744, whose files others can't open, comes home as 755, and they can.
- A new file whose access control list shuts out its group comes home as a plain 640, which lets the group read it.
- A lent file that's edited and set to 600 comes home as 644.
- If `studio/cues` is 700, a lend makes `red/cues` as 755, so others can read the cue on the drive.

Other:
- If a cue's parent is renamed while it's out, a write-off leaves the cue read-only for good, and says so.
- Returning a lent cue that was renamed on the drive, as a new folder, leaves the old loan out. A plain `return` then stops at it, advising "Put it back", until it's written off.
- A `cp -a` of a cue that's out can be lent to a second drive. If a cue that's out is deleted, unrelated new folders can be refused as "already out under its old name".
- If a lend or a pass is killed, and a folder is then made where its copy was to appear, running it again fails with "it already exists". After a lend, so do returns from that drive.
- `return` still says "isn't on red" of a loose file or link that's there.

## 2027-01-08, at 0825b11

### What I tried
I looked where the review above didn't, on the built program, on ext4 and tmpfs. "The composer" means what it does there. The code is the same, so its bugs still stand.

- About 2,700 random histories of one reel going back and forth between two or three drives, with a kill set at a save, a rename or a removal in over half of the commands, so that interruptions pile up. Two of them met bug 1. About 500 more, with SIGINT, SIGTERM, SIGHUP or disk errors in place of kills, showed nothing.
- Shared groups, default access control lists, read-only tops and parents, an assistant's private files in a cue that came home early, another program holding a lease on a file or opening it over and over, a limit of 32 open files, a closed standard output, and odd names and arguments.
- 100 small loans beside 500,000 reference files, and a 5 GB file (one run each). The slowest command was a pass, at 77 s. Returning the 100 loans took 22 s beside those files, and 0.5 s without them.
- Not tried, again: FAT, a disk that ignores case, a network disk, a real power cut, or a real second user.

### Bugs
**1. A cue that's being passed back can vanish from both drives, with all its work.** It takes three interruptions, so it's rare. `killed CALL N` is `strace -f -o /dev/null -e inject=CALL:signal=KILL:when=N takeaway`.

    takeaway lend studio red cues/1m1
    killed renameat2 1 pass red blue       # just before blue's copy appears
    echo late > red/cues/1m1/late
    takeaway pass red blue                 # says to return red's copy for review
    killed renameat 7 return studio red    # at its last save, after its whole report
    echo PRECIOUS > blue/cues/1m1/score
    killed renameat2 1 pass blue red       # just before red's copy appears
    takeaway check-in studio red           # "Run that pass again to finish it"
    takeaway pass blue red                 # "blue has nothing left to pass"

The last two exit with 0, and `grep -r PRECIOUS studio red blue` then finds nothing, even in hidden folders. Both drives carry 0 folders, and the studio says "cues/1m1 is on blue" and keeps it read-only. The killed return looks finished, so nobody would run it again.

The right answer is that the last pass finishes, and red has the cue with its new score. Rule 6 in NOTES.md says that no work leaves a drive until it's safe somewhere else, even if the drive is pulled or the power fails.

**2. New work in a cue that's shared through a group comes home closed to that group.** The cue has the usual mode for a team's folder, and the composer's own group is another one:

    chgrp -R 20 studio/cues/1m1; chmod 2770 studio/cues/1m1; umask 007
    takeaway lend studio red cues/1m1      # red/cues/1m1 is 770, not 2770
    mkdir red/cues/1m1/stems; echo x > red/cues/1m1/take
    takeaway return studio red

`take` comes home as 600 and `stems` as 2700, without a word, so the assistants can't open either. A check-in does the same.

NOTES.md says that a drive's copy "has the original's mode, owner and group, where the drive and the system allow", and ext4 allows it. So the copy should be 2770, and the work should come home as 660 and 2770, as it would be if it were made at home. After `chmod g+s red/cues/1m1` by hand, a new file did come home as 660.

**3. A lend that fails at a read-only folder on the drive still makes the loan, and holds up the drive's other work.** It needs no other owner, unlike bug 2 of the review above. As the composer:

    takeaway lend studio red cues/1m1
    chmod a-w red/cues; echo edit > red/cues/1m1/score
    takeaway lend studio red cues/1m2      # exit 1
    takeaway status studio                 # "cues/1m2 is on red"
    takeaway return studio red cues/1m1    # exit 1, and so is a check-in

The studio's 1m2 is out, though red has no such folder. Each failure says only `red/.takeaway/incoming/ID/cues/1m2: access is denied`, which isn't the folder that's in the way. `chmod u+w red/cues` gets past it. After `--ref sounds/b` into a read-only `red/sounds`, even `status red` and `pass` fail.

The lend should either work or be refused with nothing out, and 1m1 should come home. NOTES.md says that "a lend happens wholly or not at all", and that a folder is returned even if its parent was made read-only on the drive. A pass into such a folder also exits with 1 after the giver has given the cue up, and `status` of the giver then removes the only copy that can be seen.

### For the owner to decide
I saw each of these. They follow README.md or NOTES.md, or neither covers them, but they could hurt.

Work can go astray:
- **A backup of the studio is taken for the studio.** Lend, `cp -a studio backup`, edit, and `return backup red`. The work goes to the backup and leaves the drive. `return studio red` then says "red carries nothing" and exits with 0, though the studio still has the cue out on red.
- **A take that was moved between two lent cues can be lost, though it was never edited.** Returning the first cue deletes it at home, and it's then only on the drive until the second comes home.
- **A cue that's moved out of its lent reel, to the top of the drive, is deleted at home.** The report lists the deletions, but doesn't say that the drive still has the folder. That's the last review's bug 3, with the studio's copy gone too.

Commands can be held up:
- **An assistant's copy in a cue's place stops every command on the studio.** They rename a cue that's out, and `cp -r` it back under their own account. The composer's write-off then fails with "access is denied", and so do `status studio` and other drives' returns. README.md does ask for root with several owners, but the composer didn't choose to have them.
- If the giver meets the studio after an interrupted pass, the receiver's `status` still says "Run the lend or pass again". The pass then says "nothing left to pass", and the cue stays hidden until the receiver meets the studio.
- If a reference copy's parent on the drive is replaced by a link, a plain `return` stops there with exit 1.

Privacy:
- With umask 022, the records on the studio and the drive are 644, and list the names of files in folders that are 700.
- A new file takes the default access control list of the cue's *parent*, and not the cue's. So an assistant who's named on just that cue doesn't get their entry on new files, and one who's named on just the parent does.
- A file whose access control list shuts out its group is a plain 660 on the drive, so the group can read it there. At home, it keeps its list through an edit.

Other:
- A sparse file is written out in full. One of 5 GB that took no room took 5 GB on the drive, and at home after an edit.
- `--due` with only `--ref` folders is ignored without a word.
- An empty `red/cues` that was there before the lend is removed by the return, though NOTES.md says that anything else on a drive is left alone.
