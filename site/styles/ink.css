/* The pen and the paintbox for every drawing. */
.ink {
  fill: none;
  stroke: var(--ink);
  stroke-width: 1.8;
  stroke-linecap: round;
  stroke-linejoin: round;

  .backdrop { stroke: #6b5748; stroke-width: 1.4; }
  .fine { stroke-width: 1.1; }
  .faint { stroke: #6f9450; }
  .limb { stroke-width: 3.2; }
  .leg { stroke-width: 5; }
  .bare { stroke: none; }
  .chalk { stroke: #fffdf6; }
  .arm-edge { stroke-width: 7.5; }
  .arm { stroke: #f7d0ac; stroke-width: 4.2; }
  .shadow { fill: #33261c22; stroke: none; }

  .black { fill: var(--ink); }
  .blue { fill: #4c80c4; }
  .brick { fill: #cf7a5c; }
  .cream { fill: #f9e9c4; }
  .glass { fill: #ffffff66; }
  .grass { fill: #b5d084; }
  .hill { fill: #c9dfa9; }
  .lane { fill: #efdcaf; }
  .leaf { fill: #86b469; }
  .moss { fill: #54835a; }
  .orange { fill: #e3933f; }
  .pink { fill: #f3aaa3; }
  .plum { fill: #8f6196; }
  .red { fill: #d6533c; }
  .silver { fill: #e2e2e6; }
  .skin { fill: #f7d0ac; }
  .slate { fill: #555a6b; }
  .stone { fill: #d5cfc2; }
  .straw { fill: #e6c075; }
  .teal { fill: #6aaea4; }
  .water { fill: #a6d5e6; }
  .white { fill: #fffdf6; }
  .wood { fill: #a3703f; }
  .yellow { fill: #ffd84f; }
}

.sky-fair { background: #d3ebf4; }
.sky-cloudy { background: #d9e1e8; }
.sky-windy { background: #c4e4e3; }
.sky-misty { background: #e4e6e2; }
.sky-rainy { background: #b7c4d1; }
.sky-rosy { background: #fbdfcf; }
