# Notes

## Open questions about the spec
- **What if two looks' windows overlap?** That happens whenever two actors share a setup, and a time alone can't say who is in the photo. A photo may only be filed once, and a guess could put it under the wrong actor. So it's listed as unmatched, with the looks that it could belong to.
- **Which camera took a photo?** The spec doesn't say. Each folder at the top of the photo folder is taken to be one camera, since many cameras record no serial number.
- **Should drift be corrected?** The spec gives each camera one fixed offset, so it isn't. At 23.976 or 29.97 non-drop, timecode falls behind a real clock by 3.6 seconds an hour, so late in the day a photo near a window's edge can land on the wrong side of it.
- **Does a copy that's been edited in the tree still count as filed?** It can't be told from a damaged one, and someone may wipe a card on the report's word. So it's left alone, and its photo is listed as `:path_taken` on each later call. Trusting its name would be quieter for a team that marks up copies in place.
- **Is a renamed or edited original the same photo?** The spec doesn't say what makes it so. A photo is known by its camera's folder, its name and its bytes. So if any of those changes between calls, as when a rating is written into it or a card was only half unloaded, it gets a second copy. Going by bytes alone would cover renaming, but would give identical files from two cameras one copy.
- **Should one look that can't be saved hold up the rest?** If its folder can't be made, the call fails at its first photo, and will until that's mended. Its photos could be listed as unmatched instead, which is easier to overlook.
- **Will a tree be on Windows or exFAT?** Those drop a dot at the end of a name, so the looks "Dry" and "Dry." would share a folder, and Windows refuses names such as CON. Such names are kept as they are, since respelling them would change the folders of existing trees.

## Rules that must always hold
1. A photo's corrected time is its capture time plus its own camera's offset, and the offset is the slate's timecode minus the slate photo's capture time.
2. A photo is filed under a look only if its corrected time is in that look's window, counting the start but not the end.
3. Every photo is either filed once or listed as unmatched.
4. No folder or file name that the package builds contains a slash or is "..".
5. Filing never changes or removes an original, or anything that's already in the tree.

## Other rules
- A slate's own photo is treated like any other, so it's usually unmatched. A camera's offset also applies to photos that it took before its slate.
- A slate that's missing, has no capture time, isn't in a camera's folder or is a camera's second fails the call before anything is written. So does one that's behind a link or a hidden folder, or that spells its camera's folder in another case.
- Drop-frame timecode may have a semicolon before its frames, and is read like any other.
- A schedule is refused if a window ends before it starts, or if two different looks would share a folder, even just on a disk that ignores case.
- In a name, `_` replaces each of `/ \ : * ? " < > |`, a control character below the space, or a leading dot. Spaces around a name are dropped, and an empty one becomes `_`. If a look's folder can't be made, as when a name is too long for the disk or a file has it, the call fails.
- A copy is named for its camera, its original name and a fingerprint of its contents. A very long name is shortened. Identical files with the same name from one camera share a copy.
- Copies are recognized by those names. One that's been moved to another folder is listed as `:filed_elsewhere`, but hidden folders such as the trash aren't searched, even if a look's folder is a link into one.
- If anything but an exact copy is at a copy's path, such as a folder, a link or a copy that's been cut short or edited, it's left alone, and the photo is listed as `:path_taken`. The other photos are still filed.
- If an earlier call filed a photo under a look that it doesn't now match, it's listed as `:filed_elsewhere`, and that copy stays. So after mending a slate or the schedule, remove those copies and call again. On a disk that tells case apart, that includes a look whose name only changed case.
- A hidden file is treated like any other. Links, devices and hidden folders among the photos aren't opened, and are listed as unmatched. So is a file that can't be read, is over 4 GiB, or is named by a damaged card that then can't find it, but a folder that can't be listed fails the call, there or in the tree.
- The tree is created if it's missing. It may be inside the photo folder, and then nothing in it is taken for a photo. A file that's three folders down in it and named like a copy isn't listed, and any other is listed as `:in_tree`. The call fails if the tree is the photo folder itself, or has a slate's photo in it.
- The photo folder may be inside the tree, but the call fails if a look's folder would be in it.
- A call locks an empty file, `.continuity.lock`, which stays at the top of the tree. Another call into that tree doesn't wait, but fails with `:busy`. A disk that can't lock files fails the call. On Node and Bun, a lock only keeps out calls in the same process.
