# Notes

## Open questions about the spec
- **What if two looks' windows overlap?** That happens whenever two actors share a setup, and a time alone can't say who is in the photo. A photo may only be filed once, and a guess could put it under the wrong actor. So it's listed as unmatched, with the looks that it could belong to.
- **Which camera took a photo?** The spec doesn't say. Each folder at the top of the photo folder is taken to be one camera, since many cameras record no serial number.
- **Should drift be corrected?** The spec gives each camera one fixed offset, so it isn't. At 23.976 or 29.97 non-drop, timecode falls behind a real clock by 3.6 seconds an hour, so late in the day a photo near a window's edge can land on the wrong side of it.

## Rules that must always hold
1. A photo's corrected time is its capture time plus its own camera's offset, and the offset is the slate's timecode minus the slate photo's capture time.
2. A photo is filed under a look only if its corrected time is in that look's window, counting the start but not the end.
3. Every photo is either filed once or listed as unmatched.
4. No folder or file name that the package builds contains a slash or is "..".
5. Filing never changes or removes an original, or anything that's already in the tree.
