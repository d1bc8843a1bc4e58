<svg xmlns="http://www.w3.org/2000/svg" width="794" height="1160" viewBox="0 0 794 1160" font-family="Helvetica, Arial, 'Liberation Sans', sans-serif">
<title>Who Won the Race?</title>
<rect x="0" y="0" width="794" height="1160" fill="white"/>
<rect x="48" y="48" width="9" height="9" fill="#1b2a41"/>
<rect x="66" y="48" width="9" height="9" fill="#1b2a41"/>
<rect x="84" y="48" width="9" height="9" fill="#1b2a41"/>
<rect x="57" y="57" width="9" height="9" fill="#1b2a41"/>
<rect x="75" y="57" width="9" height="9" fill="#1b2a41"/>
<rect x="93" y="57" width="9" height="9" fill="#1b2a41"/>
<rect x="48" y="66" width="9" height="9" fill="#1b2a41"/>
<rect x="66" y="66" width="9" height="9" fill="#1b2a41"/>
<rect x="84" y="66" width="9" height="9" fill="#1b2a41"/>
<rect x="57" y="75" width="9" height="9" fill="#1b2a41"/>
<rect x="75" y="75" width="9" height="9" fill="#1b2a41"/>
<rect x="93" y="75" width="9" height="9" fill="#1b2a41"/>
<rect x="48" y="84" width="9" height="9" fill="#1b2a41"/>
<rect x="66" y="84" width="9" height="9" fill="#1b2a41"/>
<rect x="84" y="84" width="9" height="9" fill="#1b2a41"/>
<rect x="57" y="93" width="9" height="9" fill="#1b2a41"/>
<rect x="75" y="93" width="9" height="9" fill="#1b2a41"/>
<rect x="93" y="93" width="9" height="9" fill="#1b2a41"/>
<rect x="48" y="48" width="54" height="54" fill="none" stroke="#1b2a41" stroke-width="1"/>
<text x="118" y="75" font-size="32.0" font-weight="bold" fill="#1b2a41" text-anchor="start">Who Won the Race?</text>
<text x="118" y="100" font-size="14.0" font-weight="normal" fill="#59647a" text-anchor="start">Puzzle 1, hard. Use the clues to work out who finished where.</text>
<text x="48" y="136" font-size="12.0" font-weight="bold" fill="#b5322a" text-anchor="start">CLUES</text>
<rect x="48" y="142" width="698" height="1" fill="#a9b1bf"/>
<rect x="574" y="152" width="172" height="231" fill="#f0f2f6"/>
<g class="notes">
<text x="584" y="171" font-size="11.5" font-weight="normal" fill="#59647a" text-anchor="start">There were no ties, and</text>
<text x="584" y="186" font-size="11.5" font-weight="normal" fill="#59647a" text-anchor="start">each entry in the grid</text>
<text x="584" y="201" font-size="11.5" font-weight="normal" fill="#59647a" text-anchor="start">belongs to exactly one</text>
<text x="584" y="216" font-size="11.5" font-weight="normal" fill="#59647a" text-anchor="start">runner.</text>
<text x="584" y="238" font-size="11.5" font-weight="normal" fill="#59647a" text-anchor="start">“Immediately ahead”</text>
<text x="584" y="253" font-size="11.5" font-weight="normal" fill="#59647a" text-anchor="start">means that nobody finished</text>
<text x="584" y="268" font-size="11.5" font-weight="normal" fill="#59647a" text-anchor="start">in between.</text>
<text x="584" y="290" font-size="11.5" font-weight="normal" fill="#59647a" text-anchor="start">“Somewhere ahead” means</text>
<text x="584" y="305" font-size="11.5" font-weight="normal" fill="#59647a" text-anchor="start">any number of places</text>
<text x="584" y="320" font-size="11.5" font-weight="normal" fill="#59647a" text-anchor="start">ahead, perhaps only one.</text>
<text x="584" y="342" font-size="11.5" font-weight="normal" fill="#59647a" text-anchor="start">“Next to each other” means</text>
<text x="584" y="357" font-size="11.5" font-weight="normal" fill="#59647a" text-anchor="start">one place apart, in either</text>
<text x="584" y="372" font-size="11.5" font-weight="normal" fill="#59647a" text-anchor="start">order.</text>
</g>
<g class="clue">
<text x="69" y="165" font-size="13.0" font-weight="bold" fill="#b5322a" text-anchor="end">1</text>
<text x="77" y="165" font-size="13.0" font-weight="normal" fill="#1b2a41" text-anchor="start">Cara finished somewhere ahead of Ann.</text>
</g>
<g class="clue">
<text x="69" y="186" font-size="13.0" font-weight="bold" fill="#b5322a" text-anchor="end">2</text>
<text x="77" y="186" font-size="13.0" font-weight="normal" fill="#1b2a41" text-anchor="start">Dev wasn&#39;t from Leeds.</text>
</g>
<g class="clue">
<text x="69" y="207" font-size="13.0" font-weight="bold" fill="#b5322a" text-anchor="end">3</text>
<text x="77" y="207" font-size="13.0" font-weight="normal" fill="#1b2a41" text-anchor="start">The runner in gold and the runner from Derby finished next to each other.</text>
</g>
<g class="clue">
<text x="69" y="228" font-size="13.0" font-weight="bold" fill="#b5322a" text-anchor="end">4</text>
<text x="77" y="228" font-size="13.0" font-weight="normal" fill="#1b2a41" text-anchor="start">Bob didn&#39;t finish 3rd.</text>
</g>
<g class="clue">
<text x="69" y="249" font-size="13.0" font-weight="bold" fill="#b5322a" text-anchor="end">5</text>
<text x="77" y="249" font-size="13.0" font-weight="normal" fill="#1b2a41" text-anchor="start">The runner from Ripon was in blue.</text>
</g>
<g class="clue">
<text x="69" y="270" font-size="13.0" font-weight="bold" fill="#b5322a" text-anchor="end">6</text>
<text x="77" y="270" font-size="13.0" font-weight="normal" fill="#1b2a41" text-anchor="start">Cara wasn&#39;t in white.</text>
</g>
<g class="clue">
<text x="69" y="291" font-size="13.0" font-weight="bold" fill="#b5322a" text-anchor="end">7</text>
<text x="77" y="291" font-size="13.0" font-weight="normal" fill="#1b2a41" text-anchor="start">Eli finished somewhere ahead of the runner from York.</text>
</g>
<g class="clue">
<text x="69" y="312" font-size="13.0" font-weight="bold" fill="#b5322a" text-anchor="end">8</text>
<text x="77" y="312" font-size="13.0" font-weight="normal" fill="#1b2a41" text-anchor="start">Ann and the runner from Leeds finished next to each other.</text>
</g>
<g class="clue">
<text x="69" y="333" font-size="13.0" font-weight="bold" fill="#b5322a" text-anchor="end">9</text>
<text x="77" y="333" font-size="13.0" font-weight="normal" fill="#1b2a41" text-anchor="start">The runner in green didn&#39;t finish 2nd.</text>
</g>
<g class="clue">
<text x="69" y="354" font-size="13.0" font-weight="bold" fill="#b5322a" text-anchor="end">10</text>
<text x="77" y="354" font-size="13.0" font-weight="normal" fill="#1b2a41" text-anchor="start">Dev didn&#39;t finish 5th.</text>
</g>
<g class="clue">
<text x="69" y="375" font-size="13.0" font-weight="bold" fill="#b5322a" text-anchor="end">11</text>
<text x="77" y="375" font-size="13.0" font-weight="normal" fill="#1b2a41" text-anchor="start">Cara and the runner in gold finished next to each other.</text>
</g>
<g class="clue">
<text x="69" y="396" font-size="13.0" font-weight="bold" fill="#b5322a" text-anchor="end">12</text>
<text x="77" y="396" font-size="13.0" font-weight="normal" fill="#1b2a41" text-anchor="start">The runner from Bath finished immediately ahead of the runner from Derby.</text>
</g>
<g class="clue">
<text x="69" y="417" font-size="13.0" font-weight="bold" fill="#b5322a" text-anchor="end">13</text>
<text x="77" y="417" font-size="13.0" font-weight="normal" fill="#1b2a41" text-anchor="start">Bob finished somewhere ahead of Eli.</text>
</g>
<g class="clue">
<text x="69" y="438" font-size="13.0" font-weight="bold" fill="#b5322a" text-anchor="end">14</text>
<text x="77" y="438" font-size="13.0" font-weight="normal" fill="#1b2a41" text-anchor="start">The runner in green wasn&#39;t from Leeds.</text>
</g>
<g class="clue">
<text x="69" y="459" font-size="13.0" font-weight="bold" fill="#b5322a" text-anchor="end">15</text>
<text x="77" y="459" font-size="13.0" font-weight="normal" fill="#1b2a41" text-anchor="start">The runner from Ripon finished immediately ahead of Eli.</text>
</g>
<g class="grid">
<g transform="translate(237 558) rotate(-90)">
<g class="labels">
<rect x="0" y="0" width="51" height="130" fill="#f0f2f6"/>
<rect x="0" y="0" width="51" height="26" fill="none" stroke="#a9b1bf" stroke-width="0.75"/>
<text x="7" y="17" font-size="12.0" font-weight="normal" fill="#1b2a41" text-anchor="start">Ann</text>
<rect x="0" y="26" width="51" height="26" fill="none" stroke="#a9b1bf" stroke-width="0.75"/>
<text x="7" y="43" font-size="12.0" font-weight="normal" fill="#1b2a41" text-anchor="start">Bob</text>
<rect x="0" y="52" width="51" height="26" fill="none" stroke="#a9b1bf" stroke-width="0.75"/>
<text x="7" y="69" font-size="12.0" font-weight="normal" fill="#1b2a41" text-anchor="start">Cara</text>
<rect x="0" y="78" width="51" height="26" fill="none" stroke="#a9b1bf" stroke-width="0.75"/>
<text x="7" y="95" font-size="12.0" font-weight="normal" fill="#1b2a41" text-anchor="start">Dev</text>
<rect x="0" y="104" width="51" height="26" fill="none" stroke="#a9b1bf" stroke-width="0.75"/>
<text x="7" y="121" font-size="12.0" font-weight="normal" fill="#1b2a41" text-anchor="start">Eli</text>
<rect x="51" y="1" width="20" height="128" fill="#1b2a41"/>
<g transform="translate(61 65) rotate(90)"><text x="0" y="4" font-size="11.0" font-weight="bold" fill="white" text-anchor="middle">Runners</text>
</g>
<rect x="0" y="0" width="71" height="130" fill="none" stroke="#1b2a41" stroke-width="1.5"/>
</g>
</g>
<g transform="translate(367 558) rotate(-90)">
<g class="labels">
<rect x="0" y="0" width="51" height="130" fill="#f0f2f6"/>
<rect x="0" y="0" width="51" height="26" fill="none" stroke="#a9b1bf" stroke-width="0.75"/>
<text x="7" y="17" font-size="12.0" font-weight="normal" fill="#1b2a41" text-anchor="start">red</text>
<rect x="0" y="26" width="51" height="26" fill="none" stroke="#a9b1bf" stroke-width="0.75"/>
<text x="7" y="43" font-size="12.0" font-weight="normal" fill="#1b2a41" text-anchor="start">blue</text>
<rect x="0" y="52" width="51" height="26" fill="none" stroke="#a9b1bf" stroke-width="0.75"/>
<text x="7" y="69" font-size="12.0" font-weight="normal" fill="#1b2a41" text-anchor="start">green</text>
<rect x="0" y="78" width="51" height="26" fill="none" stroke="#a9b1bf" stroke-width="0.75"/>
<text x="7" y="95" font-size="12.0" font-weight="normal" fill="#1b2a41" text-anchor="start">gold</text>
<rect x="0" y="104" width="51" height="26" fill="none" stroke="#a9b1bf" stroke-width="0.75"/>
<text x="7" y="121" font-size="12.0" font-weight="normal" fill="#1b2a41" text-anchor="start">white</text>
<rect x="51" y="1" width="20" height="128" fill="#1b2a41"/>
<g transform="translate(61 65) rotate(90)"><text x="0" y="4" font-size="11.0" font-weight="bold" fill="white" text-anchor="middle">Shirt colors</text>
</g>
<rect x="0" y="0" width="71" height="130" fill="none" stroke="#1b2a41" stroke-width="1.5"/>
</g>
</g>
<g transform="translate(497 558) rotate(-90)">
<g class="labels">
<rect x="0" y="0" width="51" height="130" fill="#f0f2f6"/>
<rect x="0" y="0" width="51" height="26" fill="none" stroke="#a9b1bf" stroke-width="0.75"/>
<text x="7" y="17" font-size="12.0" font-weight="normal" fill="#1b2a41" text-anchor="start">Bath</text>
<rect x="0" y="26" width="51" height="26" fill="none" stroke="#a9b1bf" stroke-width="0.75"/>
<text x="7" y="43" font-size="12.0" font-weight="normal" fill="#1b2a41" text-anchor="start">Derby</text>
<rect x="0" y="52" width="51" height="26" fill="none" stroke="#a9b1bf" stroke-width="0.75"/>
<text x="7" y="69" font-size="12.0" font-weight="normal" fill="#1b2a41" text-anchor="start">Leeds</text>
<rect x="0" y="78" width="51" height="26" fill="none" stroke="#a9b1bf" stroke-width="0.75"/>
<text x="7" y="95" font-size="12.0" font-weight="normal" fill="#1b2a41" text-anchor="start">Ripon</text>
<rect x="0" y="104" width="51" height="26" fill="none" stroke="#a9b1bf" stroke-width="0.75"/>
<text x="7" y="121" font-size="12.0" font-weight="normal" fill="#1b2a41" text-anchor="start">York</text>
<rect x="51" y="1" width="20" height="128" fill="#1b2a41"/>
<g transform="translate(61 65) rotate(90)"><text x="0" y="4" font-size="11.0" font-weight="bold" fill="white" text-anchor="middle">Hometowns</text>
</g>
<rect x="0" y="0" width="71" height="130" fill="none" stroke="#1b2a41" stroke-width="1.5"/>
</g>
</g>
<g transform="translate(166 558)">
<g class="labels">
<rect x="20" y="0" width="51" height="130" fill="#f0f2f6"/>
<rect x="20" y="0" width="51" height="26" fill="none" stroke="#a9b1bf" stroke-width="0.75"/>
<text x="27" y="17" font-size="12.0" font-weight="normal" fill="#1b2a41" text-anchor="start">1st</text>
<rect x="20" y="26" width="51" height="26" fill="none" stroke="#a9b1bf" stroke-width="0.75"/>
<text x="27" y="43" font-size="12.0" font-weight="normal" fill="#1b2a41" text-anchor="start">2nd</text>
<rect x="20" y="52" width="51" height="26" fill="none" stroke="#a9b1bf" stroke-width="0.75"/>
<text x="27" y="69" font-size="12.0" font-weight="normal" fill="#1b2a41" text-anchor="start">3rd</text>
<rect x="20" y="78" width="51" height="26" fill="none" stroke="#a9b1bf" stroke-width="0.75"/>
<text x="27" y="95" font-size="12.0" font-weight="normal" fill="#1b2a41" text-anchor="start">4th</text>
<rect x="20" y="104" width="51" height="26" fill="none" stroke="#a9b1bf" stroke-width="0.75"/>
<text x="27" y="121" font-size="12.0" font-weight="normal" fill="#1b2a41" text-anchor="start">5th</text>
<rect x="0" y="1" width="20" height="128" fill="#1b2a41"/>
<g transform="translate(10 65) rotate(-90)"><text x="0" y="4" font-size="11.0" font-weight="bold" fill="white" text-anchor="middle">Place</text>
</g>
<rect x="0" y="0" width="71" height="130" fill="none" stroke="#1b2a41" stroke-width="1.5"/>
</g>
</g>
<g class="block">
<path d="M263 558v130M237 584h130" stroke="#a9b1bf" stroke-width="0.75"/>
<path d="M289 558v130M237 610h130" stroke="#a9b1bf" stroke-width="0.75"/>
<path d="M315 558v130M237 636h130" stroke="#a9b1bf" stroke-width="0.75"/>
<path d="M341 558v130M237 662h130" stroke="#a9b1bf" stroke-width="0.75"/>
<rect x="237" y="558" width="130" height="130" fill="none" stroke="#1b2a41" stroke-width="1.5"/>
</g>
<g class="block">
<path d="M393 558v130M367 584h130" stroke="#a9b1bf" stroke-width="0.75"/>
<path d="M419 558v130M367 610h130" stroke="#a9b1bf" stroke-width="0.75"/>
<path d="M445 558v130M367 636h130" stroke="#a9b1bf" stroke-width="0.75"/>
<path d="M471 558v130M367 662h130" stroke="#a9b1bf" stroke-width="0.75"/>
<rect x="367" y="558" width="130" height="130" fill="none" stroke="#1b2a41" stroke-width="1.5"/>
</g>
<g class="block">
<path d="M523 558v130M497 584h130" stroke="#a9b1bf" stroke-width="0.75"/>
<path d="M549 558v130M497 610h130" stroke="#a9b1bf" stroke-width="0.75"/>
<path d="M575 558v130M497 636h130" stroke="#a9b1bf" stroke-width="0.75"/>
<path d="M601 558v130M497 662h130" stroke="#a9b1bf" stroke-width="0.75"/>
<rect x="497" y="558" width="130" height="130" fill="none" stroke="#1b2a41" stroke-width="1.5"/>
</g>
<g transform="translate(166 688)">
<g class="labels">
<rect x="20" y="0" width="51" height="130" fill="#f0f2f6"/>
<rect x="20" y="0" width="51" height="26" fill="none" stroke="#a9b1bf" stroke-width="0.75"/>
<text x="27" y="17" font-size="12.0" font-weight="normal" fill="#1b2a41" text-anchor="start">Bath</text>
<rect x="20" y="26" width="51" height="26" fill="none" stroke="#a9b1bf" stroke-width="0.75"/>
<text x="27" y="43" font-size="12.0" font-weight="normal" fill="#1b2a41" text-anchor="start">Derby</text>
<rect x="20" y="52" width="51" height="26" fill="none" stroke="#a9b1bf" stroke-width="0.75"/>
<text x="27" y="69" font-size="12.0" font-weight="normal" fill="#1b2a41" text-anchor="start">Leeds</text>
<rect x="20" y="78" width="51" height="26" fill="none" stroke="#a9b1bf" stroke-width="0.75"/>
<text x="27" y="95" font-size="12.0" font-weight="normal" fill="#1b2a41" text-anchor="start">Ripon</text>
<rect x="20" y="104" width="51" height="26" fill="none" stroke="#a9b1bf" stroke-width="0.75"/>
<text x="27" y="121" font-size="12.0" font-weight="normal" fill="#1b2a41" text-anchor="start">York</text>
<rect x="0" y="1" width="20" height="128" fill="#1b2a41"/>
<g transform="translate(10 65) rotate(-90)"><text x="0" y="4" font-size="11.0" font-weight="bold" fill="white" text-anchor="middle">Hometowns</text>
</g>
<rect x="0" y="0" width="71" height="130" fill="none" stroke="#1b2a41" stroke-width="1.5"/>
</g>
</g>
<g class="block">
<path d="M263 688v130M237 714h130" stroke="#a9b1bf" stroke-width="0.75"/>
<path d="M289 688v130M237 740h130" stroke="#a9b1bf" stroke-width="0.75"/>
<path d="M315 688v130M237 766h130" stroke="#a9b1bf" stroke-width="0.75"/>
<path d="M341 688v130M237 792h130" stroke="#a9b1bf" stroke-width="0.75"/>
<rect x="237" y="688" width="130" height="130" fill="none" stroke="#1b2a41" stroke-width="1.5"/>
</g>
<g class="block">
<path d="M393 688v130M367 714h130" stroke="#a9b1bf" stroke-width="0.75"/>
<path d="M419 688v130M367 740h130" stroke="#a9b1bf" stroke-width="0.75"/>
<path d="M445 688v130M367 766h130" stroke="#a9b1bf" stroke-width="0.75"/>
<path d="M471 688v130M367 792h130" stroke="#a9b1bf" stroke-width="0.75"/>
<rect x="367" y="688" width="130" height="130" fill="none" stroke="#1b2a41" stroke-width="1.5"/>
</g>
<g transform="translate(166 818)">
<g class="labels">
<rect x="20" y="0" width="51" height="130" fill="#f0f2f6"/>
<rect x="20" y="0" width="51" height="26" fill="none" stroke="#a9b1bf" stroke-width="0.75"/>
<text x="27" y="17" font-size="12.0" font-weight="normal" fill="#1b2a41" text-anchor="start">red</text>
<rect x="20" y="26" width="51" height="26" fill="none" stroke="#a9b1bf" stroke-width="0.75"/>
<text x="27" y="43" font-size="12.0" font-weight="normal" fill="#1b2a41" text-anchor="start">blue</text>
<rect x="20" y="52" width="51" height="26" fill="none" stroke="#a9b1bf" stroke-width="0.75"/>
<text x="27" y="69" font-size="12.0" font-weight="normal" fill="#1b2a41" text-anchor="start">green</text>
<rect x="20" y="78" width="51" height="26" fill="none" stroke="#a9b1bf" stroke-width="0.75"/>
<text x="27" y="95" font-size="12.0" font-weight="normal" fill="#1b2a41" text-anchor="start">gold</text>
<rect x="20" y="104" width="51" height="26" fill="none" stroke="#a9b1bf" stroke-width="0.75"/>
<text x="27" y="121" font-size="12.0" font-weight="normal" fill="#1b2a41" text-anchor="start">white</text>
<rect x="0" y="1" width="20" height="128" fill="#1b2a41"/>
<g transform="translate(10 65) rotate(-90)"><text x="0" y="4" font-size="11.0" font-weight="bold" fill="white" text-anchor="middle">Shirt colors</text>
</g>
<rect x="0" y="0" width="71" height="130" fill="none" stroke="#1b2a41" stroke-width="1.5"/>
</g>
</g>
<g class="block">
<path d="M263 818v130M237 844h130" stroke="#a9b1bf" stroke-width="0.75"/>
<path d="M289 818v130M237 870h130" stroke="#a9b1bf" stroke-width="0.75"/>
<path d="M315 818v130M237 896h130" stroke="#a9b1bf" stroke-width="0.75"/>
<path d="M341 818v130M237 922h130" stroke="#a9b1bf" stroke-width="0.75"/>
<rect x="237" y="818" width="130" height="130" fill="none" stroke="#1b2a41" stroke-width="1.5"/>
</g>
</g>
<g class="table">
<rect x="48" y="968" width="698" height="24" fill="#1b2a41"/>
<text x="58" y="985" font-size="13.0" font-weight="bold" fill="white" text-anchor="start">Place</text>
<rect x="48" y="992" width="60" height="24" fill="#f0f2f6"/>
<rect x="48" y="992" width="60" height="24" fill="none" stroke="#a9b1bf" stroke-width="0.75"/>
<text x="58" y="1009" font-size="13.0" font-weight="normal" fill="#1b2a41" text-anchor="start">1st</text>
<rect x="48" y="1016" width="60" height="24" fill="#f0f2f6"/>
<rect x="48" y="1016" width="60" height="24" fill="none" stroke="#a9b1bf" stroke-width="0.75"/>
<text x="58" y="1033" font-size="13.0" font-weight="normal" fill="#1b2a41" text-anchor="start">2nd</text>
<rect x="48" y="1040" width="60" height="24" fill="#f0f2f6"/>
<rect x="48" y="1040" width="60" height="24" fill="none" stroke="#a9b1bf" stroke-width="0.75"/>
<text x="58" y="1057" font-size="13.0" font-weight="normal" fill="#1b2a41" text-anchor="start">3rd</text>
<rect x="48" y="1064" width="60" height="24" fill="#f0f2f6"/>
<rect x="48" y="1064" width="60" height="24" fill="none" stroke="#a9b1bf" stroke-width="0.75"/>
<text x="58" y="1081" font-size="13.0" font-weight="normal" fill="#1b2a41" text-anchor="start">4th</text>
<rect x="48" y="1088" width="60" height="24" fill="#f0f2f6"/>
<rect x="48" y="1088" width="60" height="24" fill="none" stroke="#a9b1bf" stroke-width="0.75"/>
<text x="58" y="1105" font-size="13.0" font-weight="normal" fill="#1b2a41" text-anchor="start">5th</text>
<text x="118" y="985" font-size="13.0" font-weight="bold" fill="white" text-anchor="start">Runners</text>
<rect x="108" y="992" width="197" height="24" fill="none" stroke="#a9b1bf" stroke-width="0.75"/>
<rect x="108" y="1016" width="197" height="24" fill="none" stroke="#a9b1bf" stroke-width="0.75"/>
<rect x="108" y="1040" width="197" height="24" fill="none" stroke="#a9b1bf" stroke-width="0.75"/>
<rect x="108" y="1064" width="197" height="24" fill="none" stroke="#a9b1bf" stroke-width="0.75"/>
<rect x="108" y="1088" width="197" height="24" fill="none" stroke="#a9b1bf" stroke-width="0.75"/>
<text x="315" y="985" font-size="13.0" font-weight="bold" fill="white" text-anchor="start">Shirt colors</text>
<rect x="305" y="992" width="218" height="24" fill="none" stroke="#a9b1bf" stroke-width="0.75"/>
<rect x="305" y="1016" width="218" height="24" fill="none" stroke="#a9b1bf" stroke-width="0.75"/>
<rect x="305" y="1040" width="218" height="24" fill="none" stroke="#a9b1bf" stroke-width="0.75"/>
<rect x="305" y="1064" width="218" height="24" fill="none" stroke="#a9b1bf" stroke-width="0.75"/>
<rect x="305" y="1088" width="218" height="24" fill="none" stroke="#a9b1bf" stroke-width="0.75"/>
<text x="533" y="985" font-size="13.0" font-weight="bold" fill="white" text-anchor="start">Hometowns</text>
<rect x="523" y="992" width="223" height="24" fill="none" stroke="#a9b1bf" stroke-width="0.75"/>
<rect x="523" y="1016" width="223" height="24" fill="none" stroke="#a9b1bf" stroke-width="0.75"/>
<rect x="523" y="1040" width="223" height="24" fill="none" stroke="#a9b1bf" stroke-width="0.75"/>
<rect x="523" y="1064" width="223" height="24" fill="none" stroke="#a9b1bf" stroke-width="0.75"/>
<rect x="523" y="1088" width="223" height="24" fill="none" stroke="#a9b1bf" stroke-width="0.75"/>
<rect x="48" y="968" width="698" height="144" fill="none" stroke="#1b2a41" stroke-width="1.5"/>
</g>
</svg>
