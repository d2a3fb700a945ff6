cbfc0a86 4ae81b59 9c993104 ff82bb3c d6cb03b5 c60d9ed3 8439b7b8 8679c92f c55263ce 95917e02
6a9aaefe cedcae9b b37ed533 b6912396 de0b78f4 7fc7b89d fae6b35e fc00e748 50b48774 c2afb0cc
c6e7e3b5 609bd4f6 4de97fe6 7a209a2b 3d49a730 e614c728 b67c5b25 73043b27 8aa02e22 838da5ab
a179e553 5fa88894 69f60ef4 d0e2d932 877c6fe7 46c41fdf 16b18eb2 b4a804cd afb46081 6748f4fe
6f94cfe6 ba6dd41c f73f873d f7c681d4 c716e128 3db38d2c 46a94e9f edda2147 6d8546aa 9d989221
a7579588 7b2ccf47 c7e439b6 7e725eef 01d8ded5 c359fe22 6ba1f670 4f1378c1 ae1098a0 c30aea5a
8dc5e9bc 0f2cccab c11fcfb2 ed4e6d6a 89ec8e75 eaa88c21 e08baf6f 2041d514 2d10727b a1128cab
7d12d945 5f01b27b b79b08c4 3b26b467 b966a733 67634e62 822ad368 83a28e2b 2ae416be a5077bbd
30a40edc 80f93b2d e6c0ed5f 17a0d857 16bfbd4b 71281222 8c5c666d 28e34c66 c43299df bf19a4a6
d0d0cc81 b4ed6ec9 295d7cfc ec26dca5 dd001152 2f7e9b53 f6a08fd9 8b97a43e 63201cff 2280a96b
4236367c 00c1746d f54f57ee 6d9a7c8e a530f6c4 ca848506 cdbdc713 7110f204 f0eed2fb 37a29202
395df73e 406de359 f41ade1d 9afa4885 ac484cc8 76e81940 171baf8a 294f1023 b41d44f1 14afb39d
01b9d4aa d4c97526 6e89f36c a0c2c1c6 11f6cee9 aca98442 ff975af0 3809ad95 21a64ba9 64729723
dfa1b521 3d87e4c8 aaac4931 6919705e 715ef192 defc80f6 dc9d2b92 865f44ff 6cc8ac2e 7bce9e60
99437210 b804c0c8 3d83b91c 2e5b2833 e76cc1fe bef741a6 8247ac60 9426ad1e 9b5f12a6 a2cec3a2
cde5d1d8 459ab03b 52f7d887 43850019 8d3bb313 ea502b7a 15e23a07 e0f44284 5063ce30 09f3abff
004a2e04 fd78a856 aeb9049c c77a314c f6463bcb 744074b9 76a33e18 b7cc5cff b364b2f3 09290579
b0615972 8868b1ab 53965dcf 8054cb5d fb4299d4 78077cc9 d3a7a44b 1b28125f fcb349d9 ad59d7aa
32959710 cf31e93f 8b715c27 d9abae00 b13d739f aee35c63 8ba6af1c bb5d6d77 9d8c259d 1a9c3915
7a9b0a87 3eac10d5 c26d87b7 8e346f91 b1e8248d 53258b59 7e0d0198 967d113c 16462db0 7154f679
914efd99 4dc1a142 0ae1b134 c88f8c58 7cf4eda5 814013b5 6e1a63c1 9d0c1c72 c641408a ad49da46
ecdd3e34 7892d95d 8c3f17ee b4f19298 c28fe6bb 8d40a4a7 abbadc11 7c781f31 5bd1a4fe e7e246c0
18a0bfd1 ceddfd43 68d3b6fe d1ab1ef4 e3d14345 13277e57 451e86db e73abe05 05f5fde8 181add8a
3480aa78 42130b8b 0a18f97f d2636b80 02465542 595ff168 071cb28e 34ad866f 7fcb1822 c252dff1
74d2ec15 e60a85b9 2f32f59b d0e72404 a28a32ea 1f33e030 4f0704c3 87d883d2 1df513a0 8ea8d098
8b3b2236 460a7fe4 76eafc98 798da5b4 e1f5e0f7 4a961410 3887419c 61bade35 1b80daad a4f830d4
a45b52e3 07426862 099fac66 225f49e0 07f7a49f c25c82fe 37a16dc4 f8784e11 9337e927 939c238e
2fe93dff b511beef 39d63fdf 98da48be e74d8be7 46374efd 6a95bd23 dd70f02d 5c9902a5 6e135136
1b8d8423 d8663ad7 91648623 2a9262a9 3f11df9c 07503dda c6a9eb01 f9bcdaa3 1f40ea45 3edf2779
71b8dda8 d18594c6 0db3beed 0f2bc68b 2b89823d 02b330a5 d053c9c6 27ec2b33 be0ff386 aa3a67d3
16fc9462 8977c230 710813ca 5360f0bf 6ae5d2cb 9b246e93 c80fd7e0 c2980fb7 831c1ef3 b69865c9
63257628 0c338f88 1b420282 c47c570a 086b825b f217d95d 70b52228 bd41605c 22b145a9 3f09c54b
bc0b7aa0 768b1ed6 0f39352e 80f998d4 197cf5b9 428f6516 b8694cea 0a7b81d8 1fd8b8ba 34d4a775
80a69ba3 2d48e7f9 2a87b943 ae70a4c8 6695eb56 bfa82985 aa0868fc 85c2ab61 5cfa79cf 8dcd6538
89be1c03 e51734e9 fcc20a8f 401e596c 29976942 f4e05753 740242c7 f450ea52 50191b44 2b6eda59
5f49b1eb fd927463 1f9c22a9 b58c1b4a 490ecbd7 07078de4 57e5ef21 ed2dc743 f5f5005b 81d5bfbd
f7f71de3 c5eefcc8 7ffd8fd7 103482f4 eca4f120 817f0c5b cc397ead 369bc4f1 db7d8b63 1b855ffd
3feff9d8 21bf8019 cea5e7a6 c8725cc5 cd27f4de f39caad7 30cb8d33 e8a9f2ea a7e976a4 f623c2c8
f6212f7f 11d2e853 ac65cddf 7f499ca9 459846f8 88d7b126 c0250d0a 1241d24c 9cc66d57 2276f4bf
e6f4e065 108a04a0 e75eef93 48760b4d 3775f74c f713b501 21732de3 9ec42779 914ce285 52c19ca5
