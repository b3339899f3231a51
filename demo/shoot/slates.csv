photo,timecode
A/IMG_0001.JPG,07:58:12:06
B/DSC_0101.JPG,07:59:03:12
