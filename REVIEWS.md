# Reviews

## 2027-01-07, at e70c2e9
Three bugs were found, each in an unusual setup. None loses an original or files a photo under the wrong look. Below, `demo SHOOT TREE` is the built demo with `--date 2027-01-07`, and `shoot` is a fresh copy of demo/shoot.

### Bugs, worst first
1. **A link in the tree puts copies among the originals, and each call then copies them again.**
   - Input: the photo folder is inside the tree, and a scene's folder is a link into it. Run `ln -s cards/A shoot/12`, and then `demo shoot shoot` three times.
   - Right answer: `TreeIsPhotoFolder`, with nothing written. NOTES.md says that "the call fails if a look's folder would be in" the photo folder, and by its rule 3 a photo is filed once.
   - What it did: every call succeeded. The first saved A/IMG_0002.JPG's copy in cards/A/Anna/Dry. The second took that for a new photo, and filed it as `2027-01-07_09-14-33_A_2027-01-07_09-14-33_A_IMG_0002_66e5f92cb2b9_66e5f92cb2b9.JPG`. After the third, camera A's folder held three copies of the one photo.
2. **One unreadable file at a copy's path stops every call.**
   - Input, in a test that says `with continuity`: file A/1.JPG. Write other bytes over its copy, and `chmod` that to 0, as if another user had saved an edit that only they can read. Add A/2.JPG in the same window, and call again.
   - Right answer: A/1.JPG is `:path_taken`, and A/2.JPG is filed. NOTES.md says so if "anything but an exact copy" has the name: "The other photos are still filed." So does the comment on `file_photos`.
   - What it did: that call and the next failed with "access is denied" for the copy's path. There was no report, and A/2.JPG got no copy.
3. **A photo is taken for another camera's, if camera and name run together alike.**
   - Input: rename A/IMG_0002.JPG to A/B_1.JPG, and run `demo shoot tree`. Then add a camera A_B, with a copy of A/IMG_0001.JPG, a copy of A/B_1.JPG named 1.JPG, and the slate `A_B/IMG_0001.JPG,08:58:12:06`. Run it again.
   - Right answer: A_B/1.JPG is filed as `13_14/Anna/After the rain/2027-01-07_10-14-33_A_B_1_66e5f92cb2b9.JPG`, as it is in an empty tree. NOTES.md says that "Identical files from two cameras are two photos."
   - What it did: it listed A_B/1.JPG as `:filed_elsewhere` at camera A's copy in 12/Anna/Dry, and saved nothing. Where the two photos have the same look, the second is instead reported as filed at the first's copy, whose name has camera A's time.

### For the owner to decide
README.md or NOTES.md names each of these. They behave as written, but could hurt a user.
- **Should a copy with a wrong time in its name be flagged?** After camera A's slate is mended by ten minutes, a photo from 09:24:33 is reported as filed at `…_09-14-33_…`, and nothing marks it. The folder then reads out of shooting order.
- **Should yesterday's photos look misfiled?** If they're still on the card at today's call, each is `:filed_elsewhere`, just as a misfiled one is. The advice for that is to remove the copy, which today's call won't make again.
- **Should one offset reach back before its slate?** If a camera's clock is reset overnight, an unmatched photo from yesterday can be filed under one of today's looks, with no warning. A second camera's card in the same folder takes the first's offset too.
- **Should drift be corrected?** At 23.976 with a slate at 08:00, a photo from timecode 17:59:40 is filed under the look that starts at 18:00.
- **Should a run cover a photo that its question didn't list?** It covers any photo with the same time as its end, so a camera that records whole seconds can have the next actor's first photo filed under the last.
- **Should a half-unloaded photo be filed?** It is, with no warning, and its broken copy stays beside the whole one that a later call saves.
- **Should a name alone count as a copy?** If a look's copy is removed, an empty file of that name in another folder keeps the photo `:filed_elsewhere`, though the tree has no copy of it.
- **Should one folder stop the whole call?** Nothing is filed if the tree has an unreadable `lost+found`, as the top of a Linux drive does. A look whose name is too long for the disk holds up every photo after its first.
- **Should a scene's folder be allowed to link into a hidden one?** A changed schedule then gives its photos a second copy.

### What was tried, and was right
- 2,500 calls, in series of five, against a separate model of the rules: windows' edges, ties, choices, questions, mended slates, identical files in either case, and copies that were removed or had no time.
- Names that are very long, aren't UTF-8, or have dots, backslashes or control characters, on cards, in looks and in the tree. Bad timecodes and slate paths.
- 32,700 cut or damaged JPEG, TIFF and HEIC files. Each was in the report, and none panicked. No photo from a real camera was at hand.
- Four calls at once, 50 kills, originals replaced during a call, a copy cut short, links out of the tree, a pipe, and the tree inside the photo folder.
- 40,000 tiny photos in one look, on a disk in memory, took 1.6 s, or 16 s with a choice for each. A photo of 1 GiB needed 1 GiB of memory, and 2 GiB on a repeat.
- Permissions and a disk that ignores case were tried only on the stand-in disk.
