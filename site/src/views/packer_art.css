.packer { stroke: var(--ink); stroke-width: 0.8; stroke-linecap: round; stroke-linejoin: round; }

.skin { fill: #eab68c; }
.nose { fill: #e0957a; }
.cheeks { stroke: #e9a083; stroke-width: 6; }
.shirt { fill: #f3e7cf; }
.sleeve { fill: none; stroke: #f3e7cf; stroke-width: 11; }
.sleeve-edge { fill: none; stroke-width: 12.6; }
.apron { fill: #3d8361; }
.pencil { fill: #ffd23f; }
.cap { fill: #4d616b; }
.hair { fill: none; stroke: #5b3d26; stroke-width: 1.5; }
.mustache { fill: #5b3d26; }
.eye { fill: white; stroke-width: 0.5; }
.wink { fill: none; stroke-width: 1.2; }
.dark { fill: var(--ink); }
