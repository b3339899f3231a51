# Reviews
Bugs 1 to 3 of the second review, and 1 and 2 of the first, have since been fixed. The second's 4 and 5, and the first's 3, are open.

## 2027-01-07, second review, at 627ff02
This one looked where the first, below, didn't. The code hasn't changed since, so that one's three bugs are still open. Five more were found. None loses an original, but bugs 2 and 3 file a photo under the wrong look, each in a rare setup. `demo` and `shoot` are as below.

### Bugs, worst first
1. **One damaged file on a card stops every call, and isn't named.**
   - Input: add a photo A/BAD.JPG whose name is listed, but whose lookup gives an I/O error, as on a damaged card. No such card was at hand, so the error was injected: `strace -f -o /dev/null -P BAD.JPG -e inject=newfstatat:error=EIO demo shoot tree --date 2027-01-07`. On the stand-in disk, `Fs.denied = ["cards/A/anna.JPG"]` after `stand_in_shoot` fails the call too.
   - Right answer: A/BAD.JPG is `:unreadable`, and the rest are filed. NOTES.md lists "a file that can't be read" as unmatched, and this folder's names can be listed. It does so if the lookup says that the file is missing, or if the I/O error comes on reading it.
   - What it did: it failed with `"A": the system reported an error`. There was no report, and nothing was filed from either camera.
2. **A call that overlaps the one that creates the tree can take its copies for originals.**
   - Input: the tree is inside a camera's folder, and doesn't exist yet. Start `demo shoot shoot/cards/A/filed`, and hold it up as it first lists the cards, with `strace -f -o /dev/null -e inject=getdents64:delay_enter=2s:when=1`. Meanwhile run the same command to its end. With no such delay, 1,500 rounds of eight calls at once didn't show it.
   - Right answer: three copies, as when one call follows the other, or else `:busy`. NOTES.md says that nothing in the tree "is taken for a photo", and its rules 1 and 3 say that a photo gets its own camera's offset and is filed once.
   - What it did: both calls succeeded, and left five copies. The slow one gave camera A's offset to the copy of B/DSC_0103.JPG, which is of Ben, and filed it again as `13_14/Anna/After the rain/2027-01-07_11-20-08_A_2027-01-07_12-24-45_B_DSC_0103_148dff42ff81_148dff42ff81.JPG`.
3. **A slate that's a link is accepted if a file beside it has the same name in another case.**
   - Input, on a disk that tells case apart: in shoot/cards/A, run `mv IMG_0001.JPG img_0001.jpg` and `ln -s ../B/DSC_0101.JPG IMG_0001.JPG`. Then run `demo shoot tree`.
   - Right answer: `InvalidSlate`, with nothing written, as it is without img_0001.jpg. NOTES.md says that a slate "behind a link" fails the call.
   - What it did: it took camera A's offset from camera B's photo, as 218.75s and not -3607s. It filed A/IMG_0002.JPG under 13_14/Anna/After the rain, and not 12/Anna/Dry. A choice that names such a link is accepted too.
4. **An exact copy is called damaged if it's over the tree's size limit.**
   - Input: file `stand_in_shoot` into `grants.writable("filed")`. Call again with `.with_max_file_size(100)` on that handle.
   - Right answer: each photo is filed, or the call fails with `:too_large`, as it does into an empty tree. `:path_taken` is for "anything but an exact copy".
   - What it did: none was reported as filed. They were `:path_taken`, with "what's there isn't an exact copy", which invites removing good copies.
5. **A large stand-in photo panics.**
   - Input, in an importer's test: `continuity.stand_in_jpeg(at, "x".repeat(65534))`. One byte fewer works.
   - Right answer: a JPEG, or a limit that's stated. It only requires that the time be in range.
   - What it did: it stopped with `Convert` at continuity.fakes:98.

### For the owner to decide
README.md or NOTES.md allows each of these, but they could hurt a user. They're besides the first review's nine.
- **Should deleted photos be filed?** A phone's `.trashed-1799999999-IMG_5.jpg` is, and so are a photo in a card's `$RECYCLE.BIN` and a file server's thumbnail in `@eaDir`, if that has a capture time.
- **Should a copy in a visible trash count?** Some file servers move a removed file to `#recycle`, at the top of the tree. Its photo then stays `:filed_elsewhere`, though the advice for that was followed.
- **Should a misfiled copy be reported once there's a right one?** If it's copied and not moved to the right look, the photo is reported as filed, and nothing mentions the copy under the wrong actor.
- **Should rating an original, or renaming a copy, give a second copy?** One more byte in the original does, and so does adding " best" to the copy's name. Nothing in the report says so.
- **Should a copy whose name was put in lower case count as filed?** NOTES.md says that it does, "in any case", but also that a camera whose name changed case is `:filed_elsewhere`. On Linux it's the latter, at a path in the right folder.
- **Should an original be left out of the report for its name?** If it's three folders down in a tree that's inside the photo folder, IMG_202701070914.JPG is in neither list, since its twelve digits pass for a fingerprint.
- **Is the package meant to run on Node?** NOTES.md says how its lock works there, but `stet build --js` refuses the demo and README.md's example: "Only a native program has `unix`". It also refuses a program that only makes a folder and saves a file through `grants`.

### What was tried, and was right
- The package added to a new project with `stet add`. README.md's example builds once its two folders are allowed, and its tests pass there.
- Stand-in disks like exFAT, NFS and a Mac's, a handle for just some of the photos, and stand-in shoots in oddly named folders.
- Photos of 2 GiB and exactly 4 GiB, filed twice, and one a byte larger, which was listed as too large. A path of over 2,000 bytes.
- A read error in a photo, a kill just before a copy gets its name, a pipe as a slate, a choice or the lock, a link as the lock or the tree, and CSV files with a byte order mark and CRLF.
- 20,000 photos with 5,000 windows, 2,000 runs and 200,000 files already in the tree took 2 s, and each went to the look that it was built for. 500 cameras took 1.5 s. On a real disk, 5,000 photos took 2.8 s, and 0.6 s on a repeat.
- Still untried: a photo from a real camera, and a real Mac, Windows or exFAT disk.

## 2027-01-07, at e70c2e9
Three bugs were found, each in an unusual setup. None loses an original or files a photo under the wrong look. Below, `demo SHOOT TREE` is the built demo with `--date 2027-01-07`, and `shoot` is a fresh copy of demo/shoot.

### Bugs, worst first
1. **A link in the tree puts copies among the originals, and each call then copies them again.**
   - Input: the photo folder is inside the tree, and a scene's folder is a link into it. Run `ln -s cards/A shoot/12`, and then `demo shoot shoot` three times.
   - Right answer: `TreeIsPhotoFolder`, with nothing written. NOTES.md says that "the call fails if a look's folder would be in" the photo folder, and by its rule 3 a photo is filed once.
   - What it did: every call succeeded. The first saved A/IMG_0002.JPG's copy in cards/A/Anna/Dry. The second took that for a new photo, and filed it as `2027-01-07_09-14-33_A_2027-01-07_09-14-33_A_IMG_0002_66e5f92cb2b9_66e5f92cb2b9.JPG`. After the third, camera A's folder held three copies of the one photo.
2. **One unreadable file at a copy's path stops every call.**
   - Input, in a test that says `with continuity`: file A/1.JPG. Write other bytes over its copy, and `chmod` that to 0, as if another user had saved an edit that only they can read. Add A/2.JPG in the same window, and call again.
   - Right answer: A/1.JPG is `:path_taken`, and A/2.JPG is filed. NOTES.md says so if "anything but an exact copy" has the name: "The other photos are still filed." So does the comment on `file_photos`.
   - What it did: that call and the next failed with "access is denied" for the copy's path. There was no report, and A/2.JPG got no copy.
3. **A photo is taken for another camera's, if camera and name run together alike.**
   - Input: rename A/IMG_0002.JPG to A/B_1.JPG, and run `demo shoot tree`. Then add a camera A_B, with a copy of A/IMG_0001.JPG, a copy of A/B_1.JPG named 1.JPG, and the slate `A_B/IMG_0001.JPG,08:58:12:06`. Run it again.
   - Right answer: A_B/1.JPG is filed as `13_14/Anna/After the rain/2027-01-07_10-14-33_A_B_1_66e5f92cb2b9.JPG`, as it is in an empty tree. NOTES.md says that "Identical files from two cameras are two photos."
   - What it did: it listed A_B/1.JPG as `:filed_elsewhere` at camera A's copy in 12/Anna/Dry, and saved nothing. Where the two photos have the same look, the second is instead reported as filed at the first's copy, whose name has camera A's time.

### For the owner to decide
README.md or NOTES.md names each of these. They behave as written, but could hurt a user.
- **Should a copy with a wrong time in its name be flagged?** After camera A's slate is mended by ten minutes, a photo from 09:24:33 is reported as filed at `…_09-14-33_…`, and nothing marks it. The folder then reads out of shooting order.
- **Should yesterday's photos look misfiled?** If they're still on the card at today's call, each is `:filed_elsewhere`, just as a misfiled one is. The advice for that is to remove the copy, which today's call won't make again.
- **Should one offset reach back before its slate?** If a camera's clock is reset overnight, an unmatched photo from yesterday can be filed under one of today's looks, with no warning. A second camera's card in the same folder takes the first's offset too.
- **Should drift be corrected?** At 23.976 with a slate at 08:00, a photo from timecode 17:59:40 is filed under the look that starts at 18:00.
- **Should a run cover a photo that its question didn't list?** It covers any photo with the same time as its end, so a camera that records whole seconds can have the next actor's first photo filed under the last.
- **Should a half-unloaded photo be filed?** It is, with no warning, and its broken copy stays beside the whole one that a later call saves.
- **Should a name alone count as a copy?** If a look's copy is removed, an empty file of that name in another folder keeps the photo `:filed_elsewhere`, though the tree has no copy of it.
- **Should one folder stop the whole call?** Nothing is filed if the tree has an unreadable `lost+found`, as the top of a Linux drive does. A look whose name is too long for the disk holds up every photo after its first.
- **Should a scene's folder be allowed to link into a hidden one?** A changed schedule then gives its photos a second copy.

### What was tried, and was right
- 2,500 calls, in series of five, against a separate model of the rules: windows' edges, ties, choices, questions, mended slates, identical files in either case, and copies that were removed or had no time.
- Names that are very long, aren't UTF-8, or have dots, backslashes or control characters, on cards, in looks and in the tree. Bad timecodes and slate paths.
- 32,700 cut or damaged JPEG, TIFF and HEIC files. Each was in the report, and none panicked. No photo from a real camera was at hand.
- Four calls at once, 50 kills, originals replaced during a call, a copy cut short, links out of the tree, a pipe, and the tree inside the photo folder.
- 40,000 tiny photos in one look, on a disk in memory, took 1.6 s, or 16 s with a choice for each. A photo of 1 GiB needed 1 GiB of memory, and 2 GiB on a repeat.
- Permissions and a disk that ignores case were tried only on the stand-in disk.
