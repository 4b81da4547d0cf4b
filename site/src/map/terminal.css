.domestic { --hall: #1c3558; --name: #8fb8f0 }
.international { --hall: #332c5c; --name: #b9aaf5 }
.landside { --hall: #26323f; --name: #a5b5c6 }
.baggage { --hall: #173f41; --name: #7fd0c9 }
.arrivals { --hall: #472a3f; --name: #e8a3c6 }

/* A wide stroke in the fill's own color rounds a hall's corners. */
.zone { fill: var(--hall); stroke: var(--hall); stroke-width: 14; stroke-linejoin: round }
.zone-names text { fill: var(--name); font-size: 13px; font-weight: 700; letter-spacing: 0.14em; text-anchor: middle }
.taxiway { fill: none; stroke: #ffcf2426; stroke-width: 1.5; stroke-dasharray: 12 9 }
.carousel { fill: none; stroke: #ffffff30; stroke-width: 6; stroke-dasharray: 5 2 }
.corridor { fill: none; stroke: #64748f; stroke-width: 2; stroke-linejoin: round }
.plane { fill: #232f45; transition: fill 0.3s }
.plane.hers { fill: #e9eef7 }
