camera,photo,last_photo,character,scene,look
,A/IMG_0003.JPG,,Ben,,
