@import "stet/look";
@import "./styles/frame.css";
@import "./styles/timeline.css";
@import "./styles/panels.css";
@import "./styles/paper.css";
@import "./styles/dialogs.css";

@palette { color: #1f6460; gray: warm }

:root {
  --font-heading: "Iowan Old Style", Charter, "Bitstream Charter", Georgia, serif;
  --font-size: 15px;
  --desk: light-dark(#f5f1e8, #161513);
  --sheet: light-dark(#fffefb, #211f1c);
  --rule: light-dark(#e7e1d4, #36332e);
  --gap-color: light-dark(#c23b2b, #f2806f);
  --caution-color: light-dark(#94620a, #e8b84f);
  --met-color: light-dark(#23744a, #6fcf97);
}

/* Entries are muted, so that the skills within them stand out. */
.kind-job { --kind: light-dark(#35545c, #9dbcc4) }
.kind-contract { --kind: light-dark(#5f7f9e, #7f9fc0) }
.kind-study { --kind: light-dark(#8f7d5c, #b9a680) }
.kind-side_project { --kind: light-dark(#728b63, #96b085) }
.kind-volunteering { --kind: light-dark(#96728a, #bb97af) }

.skill-0 { --skill: light-dark(#1c9a68, #4cc795) }
.skill-1 { --skill: light-dark(#dc8a0c, #f2b04a) }
.skill-2 { --skill: light-dark(#8d5fd6, #b394ee) }
.skill-3 { --skill: light-dark(#2779dd, #6aaaf7) }
.skill-4 { --skill: light-dark(#d64a8e, #f083b6) }
.skill-5 { --skill: light-dark(#0d9db5, #4fcbe0) }
.skill-6 { --skill: light-dark(#859410, #b9c94a) }
.skill-7 { --skill: light-dark(#ad5c32, #dd9169) }
