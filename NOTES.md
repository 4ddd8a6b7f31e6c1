# Notes

## Open questions
- SPEC.md gives no file format. The program reads three CSV files, in km² and m³/s.
- Is a reach's drainage area all the land above it, or only its own? It's taken as all the land above the reach's lower end.
- Is a negative flow a reading, or a mark for a missing one? It's taken as a reading, since tidal rivers do run backward.

## Rules that must always hold
1. Water is never counted twice: an upstream total never includes both a gauge and another that drains through it.
2. No measured water is left out: every gauge above with a reading is either counted, or drains through one that is.
3. When a gauge has no reading that day, the next ones above it stand in, and I can see whom they stand in for. A missing reading is never taken for zero.
4. The figures add up: the flow and the area accounted for are those of the counted gauges, and the rest is what's unmeasured and missed.
5. Rivers that share a name are kept apart.
6. Upstream is really upstream: the keys and the diagram follow the links in my files, and files that don't describe a river network are refused, with the reason.
