<svg xmlns="http://www.w3.org/2000/svg" width="794" height="1194" viewBox="0 0 794 1194" font-family="Helvetica, Arial, 'Liberation Sans', sans-serif">
<title>Who Won the Race?</title>
<rect x="0" y="0" width="794" height="1194" fill="white"/>
<rect x="48" y="48" width="9" height="9" fill="#1b2a41"/>
<rect x="66" y="48" width="9" height="9" fill="#1b2a41"/>
<rect x="84" y="48" width="9" height="9" fill="#1b2a41"/>
<rect x="57" y="57" width="9" height="9" fill="#1b2a41"/>
<rect x="75" y="57" width="9" height="9" fill="#1b2a41"/>
<rect x="93" y="57" width="9" height="9" fill="#1b2a41"/>
<rect x="48" y="66" width="9" height="9" fill="#1b2a41"/>
<rect x="66" y="66" width="9" height="9" fill="#1b2a41"/>
<rect x="84" y="66" width="9" height="9" fill="#1b2a41"/>
<rect x="57" y="75" width="9" height="9" fill="#1b2a41"/>
<rect x="75" y="75" width="9" height="9" fill="#1b2a41"/>
<rect x="93" y="75" width="9" height="9" fill="#1b2a41"/>
<rect x="48" y="84" width="9" height="9" fill="#1b2a41"/>
<rect x="66" y="84" width="9" height="9" fill="#1b2a41"/>
<rect x="84" y="84" width="9" height="9" fill="#1b2a41"/>
<rect x="57" y="93" width="9" height="9" fill="#1b2a41"/>
<rect x="75" y="93" width="9" height="9" fill="#1b2a41"/>
<rect x="93" y="93" width="9" height="9" fill="#1b2a41"/>
<rect x="48" y="48" width="54" height="54" fill="none" stroke="#1b2a41" stroke-width="1"/>
<text x="118" y="75" font-size="32.0" font-weight="bold" fill="#1b2a41" text-anchor="start">Who Won the Race?</text>
<text x="118" y="100" font-size="14.0" font-weight="normal" fill="#59647a" text-anchor="start">The key to puzzle 1, hard.</text>
<g class="table">
<rect x="48" y="124" width="698" height="24" fill="#1b2a41"/>
<text x="58" y="141" font-size="13.0" font-weight="bold" fill="white" text-anchor="start">Place</text>
<rect x="48" y="148" width="60" height="24" fill="#f0f2f6"/>
<rect x="48" y="148" width="60" height="24" fill="none" stroke="#a9b1bf" stroke-width="0.75"/>
<text x="58" y="165" font-size="13.0" font-weight="normal" fill="#1b2a41" text-anchor="start">1st</text>
<rect x="48" y="172" width="60" height="24" fill="#f0f2f6"/>
<rect x="48" y="172" width="60" height="24" fill="none" stroke="#a9b1bf" stroke-width="0.75"/>
<text x="58" y="189" font-size="13.0" font-weight="normal" fill="#1b2a41" text-anchor="start">2nd</text>
<rect x="48" y="196" width="60" height="24" fill="#f0f2f6"/>
<rect x="48" y="196" width="60" height="24" fill="none" stroke="#a9b1bf" stroke-width="0.75"/>
<text x="58" y="213" font-size="13.0" font-weight="normal" fill="#1b2a41" text-anchor="start">3rd</text>
<rect x="48" y="220" width="60" height="24" fill="#f0f2f6"/>
<rect x="48" y="220" width="60" height="24" fill="none" stroke="#a9b1bf" stroke-width="0.75"/>
<text x="58" y="237" font-size="13.0" font-weight="normal" fill="#1b2a41" text-anchor="start">4th</text>
<rect x="48" y="244" width="60" height="24" fill="#f0f2f6"/>
<rect x="48" y="244" width="60" height="24" fill="none" stroke="#a9b1bf" stroke-width="0.75"/>
<text x="58" y="261" font-size="13.0" font-weight="normal" fill="#1b2a41" text-anchor="start">5th</text>
<text x="118" y="141" font-size="13.0" font-weight="bold" fill="white" text-anchor="start">Runners</text>
<rect x="108" y="148" width="197" height="24" fill="none" stroke="#a9b1bf" stroke-width="0.75"/>
<text x="118" y="165" font-size="13.0" font-weight="normal" fill="#1b2a41" text-anchor="start">Bob</text>
<rect x="108" y="172" width="197" height="24" fill="none" stroke="#a9b1bf" stroke-width="0.75"/>
<text x="118" y="189" font-size="13.0" font-weight="normal" fill="#1b2a41" text-anchor="start">Cara</text>
<rect x="108" y="196" width="197" height="24" fill="none" stroke="#a9b1bf" stroke-width="0.75"/>
<text x="118" y="213" font-size="13.0" font-weight="normal" fill="#1b2a41" text-anchor="start">Dev</text>
<rect x="108" y="220" width="197" height="24" fill="none" stroke="#a9b1bf" stroke-width="0.75"/>
<text x="118" y="237" font-size="13.0" font-weight="normal" fill="#1b2a41" text-anchor="start">Eli</text>
<rect x="108" y="244" width="197" height="24" fill="none" stroke="#a9b1bf" stroke-width="0.75"/>
<text x="118" y="261" font-size="13.0" font-weight="normal" fill="#1b2a41" text-anchor="start">Ann</text>
<text x="315" y="141" font-size="13.0" font-weight="bold" fill="white" text-anchor="start">Shirt colors</text>
<rect x="305" y="148" width="218" height="24" fill="none" stroke="#a9b1bf" stroke-width="0.75"/>
<text x="315" y="165" font-size="13.0" font-weight="normal" fill="#1b2a41" text-anchor="start">gold</text>
<rect x="305" y="172" width="218" height="24" fill="none" stroke="#a9b1bf" stroke-width="0.75"/>
<text x="315" y="189" font-size="13.0" font-weight="normal" fill="#1b2a41" text-anchor="start">red</text>
<rect x="305" y="196" width="218" height="24" fill="none" stroke="#a9b1bf" stroke-width="0.75"/>
<text x="315" y="213" font-size="13.0" font-weight="normal" fill="#1b2a41" text-anchor="start">blue</text>
<rect x="305" y="220" width="218" height="24" fill="none" stroke="#a9b1bf" stroke-width="0.75"/>
<text x="315" y="237" font-size="13.0" font-weight="normal" fill="#1b2a41" text-anchor="start">white</text>
<rect x="305" y="244" width="218" height="24" fill="none" stroke="#a9b1bf" stroke-width="0.75"/>
<text x="315" y="261" font-size="13.0" font-weight="normal" fill="#1b2a41" text-anchor="start">green</text>
<text x="533" y="141" font-size="13.0" font-weight="bold" fill="white" text-anchor="start">Hometowns</text>
<rect x="523" y="148" width="223" height="24" fill="none" stroke="#a9b1bf" stroke-width="0.75"/>
<text x="533" y="165" font-size="13.0" font-weight="normal" fill="#1b2a41" text-anchor="start">Bath</text>
<rect x="523" y="172" width="223" height="24" fill="none" stroke="#a9b1bf" stroke-width="0.75"/>
<text x="533" y="189" font-size="13.0" font-weight="normal" fill="#1b2a41" text-anchor="start">Derby</text>
<rect x="523" y="196" width="223" height="24" fill="none" stroke="#a9b1bf" stroke-width="0.75"/>
<text x="533" y="213" font-size="13.0" font-weight="normal" fill="#1b2a41" text-anchor="start">Ripon</text>
<rect x="523" y="220" width="223" height="24" fill="none" stroke="#a9b1bf" stroke-width="0.75"/>
<text x="533" y="237" font-size="13.0" font-weight="normal" fill="#1b2a41" text-anchor="start">Leeds</text>
<rect x="523" y="244" width="223" height="24" fill="none" stroke="#a9b1bf" stroke-width="0.75"/>
<text x="533" y="261" font-size="13.0" font-weight="normal" fill="#1b2a41" text-anchor="start">York</text>
<rect x="48" y="124" width="698" height="144" fill="none" stroke="#1b2a41" stroke-width="1.5"/>
</g>
<text x="48" y="300" font-size="12.0" font-weight="bold" fill="#b5322a" text-anchor="start">HOW TO WORK IT OUT</text>
<rect x="48" y="306" width="698" height="1" fill="#a9b1bf"/>
<text x="48" y="326" font-size="11.5" font-weight="normal" fill="#59647a" text-anchor="start">A tick also crosses out the rest of its row and column in that block of the grid.</text>
<g class="step">
<text x="66" y="349" font-size="11.5" font-weight="bold" fill="#b5322a" text-anchor="end">1</text>
<text x="74" y="349" font-size="11.5" font-weight="normal" fill="#1b2a41" text-anchor="start">Clue 2 says that Dev wasn&#39;t from Leeds.</text>
</g>
<g class="step">
<text x="66" y="368" font-size="11.5" font-weight="bold" fill="#b5322a" text-anchor="end">2</text>
<text x="74" y="368" font-size="11.5" font-weight="normal" fill="#1b2a41" text-anchor="start">The runner in gold and the runner from Derby finished</text>
<text x="74" y="383" font-size="11.5" font-weight="normal" fill="#1b2a41" text-anchor="start">next to each other (clue 3). So the runner in gold wasn&#39;t</text>
<text x="74" y="398" font-size="11.5" font-weight="normal" fill="#1b2a41" text-anchor="start">from Derby.</text>
</g>
<g class="step">
<text x="66" y="417" font-size="11.5" font-weight="bold" fill="#b5322a" text-anchor="end">3</text>
<text x="74" y="417" font-size="11.5" font-weight="normal" fill="#1b2a41" text-anchor="start">Clue 4 says that Bob didn&#39;t finish 3rd.</text>
</g>
<g class="step">
<text x="66" y="436" font-size="11.5" font-weight="bold" fill="#b5322a" text-anchor="end">4</text>
<text x="74" y="436" font-size="11.5" font-weight="normal" fill="#1b2a41" text-anchor="start">Clue 5 says that the runner from Ripon was in blue.</text>
</g>
<g class="step">
<text x="66" y="455" font-size="11.5" font-weight="bold" fill="#b5322a" text-anchor="end">5</text>
<text x="74" y="455" font-size="11.5" font-weight="normal" fill="#1b2a41" text-anchor="start">Clue 6 says that Cara wasn&#39;t in white.</text>
</g>
<g class="step">
<text x="66" y="474" font-size="11.5" font-weight="bold" fill="#b5322a" text-anchor="end">6</text>
<text x="74" y="474" font-size="11.5" font-weight="normal" fill="#1b2a41" text-anchor="start">Clue 9 says that the runner in green didn&#39;t finish 2nd.</text>
</g>
<g class="step">
<text x="66" y="493" font-size="11.5" font-weight="bold" fill="#b5322a" text-anchor="end">7</text>
<text x="74" y="493" font-size="11.5" font-weight="normal" fill="#1b2a41" text-anchor="start">Clue 10 says that Dev didn&#39;t finish 5th.</text>
</g>
<g class="step">
<text x="66" y="512" font-size="11.5" font-weight="bold" fill="#b5322a" text-anchor="end">8</text>
<text x="74" y="512" font-size="11.5" font-weight="normal" fill="#1b2a41" text-anchor="start">Clue 14 says that the runner in green wasn&#39;t from Leeds.</text>
</g>
<g class="step">
<text x="66" y="531" font-size="11.5" font-weight="bold" fill="#b5322a" text-anchor="end">9</text>
<text x="74" y="531" font-size="11.5" font-weight="normal" fill="#1b2a41" text-anchor="start">Cara finished somewhere ahead of Ann (clue 1). So Cara</text>
<text x="74" y="546" font-size="11.5" font-weight="normal" fill="#1b2a41" text-anchor="start">didn&#39;t finish 5th.</text>
</g>
<g class="step">
<text x="66" y="565" font-size="11.5" font-weight="bold" fill="#b5322a" text-anchor="end">10</text>
<text x="74" y="565" font-size="11.5" font-weight="normal" fill="#1b2a41" text-anchor="start">Eli finished somewhere ahead of the runner from York</text>
<text x="74" y="580" font-size="11.5" font-weight="normal" fill="#1b2a41" text-anchor="start">(clue 7). So Eli didn&#39;t finish 5th.</text>
</g>
<g class="step">
<text x="66" y="599" font-size="11.5" font-weight="bold" fill="#b5322a" text-anchor="end">11</text>
<text x="74" y="599" font-size="11.5" font-weight="normal" fill="#1b2a41" text-anchor="start">The runner from Bath finished immediately ahead of the</text>
<text x="74" y="614" font-size="11.5" font-weight="normal" fill="#1b2a41" text-anchor="start">runner from Derby (clue 12). So the runner from Bath</text>
<text x="74" y="629" font-size="11.5" font-weight="normal" fill="#1b2a41" text-anchor="start">didn&#39;t finish 5th.</text>
</g>
<g class="step">
<text x="66" y="648" font-size="11.5" font-weight="bold" fill="#b5322a" text-anchor="end">12</text>
<text x="74" y="648" font-size="11.5" font-weight="normal" fill="#1b2a41" text-anchor="start">The runner from Bath finished immediately ahead of the</text>
<text x="74" y="663" font-size="11.5" font-weight="normal" fill="#1b2a41" text-anchor="start">runner from Derby (clue 12). So the runner from Derby</text>
<text x="74" y="678" font-size="11.5" font-weight="normal" fill="#1b2a41" text-anchor="start">didn&#39;t finish 1st.</text>
</g>
<g class="step">
<text x="66" y="697" font-size="11.5" font-weight="bold" fill="#b5322a" text-anchor="end">13</text>
<text x="74" y="697" font-size="11.5" font-weight="normal" fill="#1b2a41" text-anchor="start">Bob finished somewhere ahead of Eli (clue 13). Eli didn&#39;t</text>
<text x="74" y="712" font-size="11.5" font-weight="normal" fill="#1b2a41" text-anchor="start">finish 5th (step 10). So Bob didn&#39;t finish 4th or 5th.</text>
</g>
<g class="step">
<text x="66" y="731" font-size="11.5" font-weight="bold" fill="#b5322a" text-anchor="end">14</text>
<text x="74" y="731" font-size="11.5" font-weight="normal" fill="#1b2a41" text-anchor="start">Whoever finished 5th wasn&#39;t Bob, Cara, Dev or Eli (steps</text>
<text x="74" y="746" font-size="11.5" font-weight="normal" fill="#1b2a41" text-anchor="start">7, 9, 10 and 13). So Ann finished 5th.</text>
</g>
<g class="step">
<text x="66" y="765" font-size="11.5" font-weight="bold" fill="#b5322a" text-anchor="end">15</text>
<text x="74" y="765" font-size="11.5" font-weight="normal" fill="#1b2a41" text-anchor="start">The runner from Ripon finished immediately ahead of Eli</text>
<text x="74" y="780" font-size="11.5" font-weight="normal" fill="#1b2a41" text-anchor="start">(clue 15). So the runner from Ripon didn&#39;t finish 5th.</text>
</g>
<g class="step">
<text x="66" y="799" font-size="11.5" font-weight="bold" fill="#b5322a" text-anchor="end">16</text>
<text x="74" y="799" font-size="11.5" font-weight="normal" fill="#1b2a41" text-anchor="start">Ann and the runner from Leeds finished next to each</text>
<text x="74" y="814" font-size="11.5" font-weight="normal" fill="#1b2a41" text-anchor="start">other (clue 8). Ann finished 5th (step 14). So the runner</text>
<text x="74" y="829" font-size="11.5" font-weight="normal" fill="#1b2a41" text-anchor="start">from Leeds finished 4th.</text>
</g>
<g class="step">
<text x="66" y="848" font-size="11.5" font-weight="bold" fill="#b5322a" text-anchor="end">17</text>
<text x="74" y="848" font-size="11.5" font-weight="normal" fill="#1b2a41" text-anchor="start">The runner from Bath finished immediately ahead of the</text>
<text x="74" y="863" font-size="11.5" font-weight="normal" fill="#1b2a41" text-anchor="start">runner from Derby (clue 12). The runner from Derby didn&#39;t</text>
<text x="74" y="878" font-size="11.5" font-weight="normal" fill="#1b2a41" text-anchor="start">finish 4th (step 16). So the runner from Bath didn&#39;t finish</text>
<text x="74" y="893" font-size="11.5" font-weight="normal" fill="#1b2a41" text-anchor="start">3rd.</text>
</g>
<g class="step">
<text x="66" y="912" font-size="11.5" font-weight="bold" fill="#b5322a" text-anchor="end">18</text>
<text x="74" y="912" font-size="11.5" font-weight="normal" fill="#1b2a41" text-anchor="start">The runner from Bath finished immediately ahead of the</text>
<text x="74" y="927" font-size="11.5" font-weight="normal" fill="#1b2a41" text-anchor="start">runner from Derby (clue 12). The runner from Bath didn&#39;t</text>
<text x="74" y="942" font-size="11.5" font-weight="normal" fill="#1b2a41" text-anchor="start">finish 4th (step 16). So the runner from Derby didn&#39;t finish</text>
<text x="74" y="957" font-size="11.5" font-weight="normal" fill="#1b2a41" text-anchor="start">5th.</text>
</g>
<g class="step">
<text x="66" y="976" font-size="11.5" font-weight="bold" fill="#b5322a" text-anchor="end">19</text>
<text x="74" y="976" font-size="11.5" font-weight="normal" fill="#1b2a41" text-anchor="start">Whoever finished 5th wasn&#39;t from Bath, Derby, Leeds or</text>
<text x="74" y="991" font-size="11.5" font-weight="normal" fill="#1b2a41" text-anchor="start">Ripon (steps 11, 15, 16 and 18). So the runner from York</text>
<text x="74" y="1006" font-size="11.5" font-weight="normal" fill="#1b2a41" text-anchor="start">finished 5th.</text>
</g>
<g class="step">
<text x="66" y="1025" font-size="11.5" font-weight="bold" fill="#b5322a" text-anchor="end">20</text>
<text x="74" y="1025" font-size="11.5" font-weight="normal" fill="#1b2a41" text-anchor="start">The runner in gold and the runner from Derby finished</text>
<text x="74" y="1040" font-size="11.5" font-weight="normal" fill="#1b2a41" text-anchor="start">next to each other (clue 3). The runner from Derby didn&#39;t</text>
<text x="74" y="1055" font-size="11.5" font-weight="normal" fill="#1b2a41" text-anchor="start">finish 4th (step 16). So the runner in gold didn&#39;t finish 5th.</text>
</g>
<g class="step">
<text x="66" y="1074" font-size="11.5" font-weight="bold" fill="#b5322a" text-anchor="end">21</text>
<text x="74" y="1074" font-size="11.5" font-weight="normal" fill="#1b2a41" text-anchor="start">The runner from Leeds finished 4th (step 16). Dev wasn&#39;t</text>
<text x="74" y="1089" font-size="11.5" font-weight="normal" fill="#1b2a41" text-anchor="start">from Leeds (step 1). So Dev didn&#39;t finish 4th.</text>
</g>
<g class="step">
<text x="66" y="1108" font-size="11.5" font-weight="bold" fill="#b5322a" text-anchor="end">22</text>
<text x="74" y="1108" font-size="11.5" font-weight="normal" fill="#1b2a41" text-anchor="start">The runner from Leeds finished 4th (step 16). The runner</text>
<text x="74" y="1123" font-size="11.5" font-weight="normal" fill="#1b2a41" text-anchor="start">from Leeds wasn&#39;t in green (step 8). So the runner in</text>
<text x="74" y="1138" font-size="11.5" font-weight="normal" fill="#1b2a41" text-anchor="start">green didn&#39;t finish 4th.</text>
</g>
<g class="step">
<text x="425" y="349" font-size="11.5" font-weight="bold" fill="#b5322a" text-anchor="end">23</text>
<text x="433" y="349" font-size="11.5" font-weight="normal" fill="#1b2a41" text-anchor="start">The runner from York finished 5th (step 19). The runner in</text>
<text x="433" y="364" font-size="11.5" font-weight="normal" fill="#1b2a41" text-anchor="start">gold didn&#39;t finish 5th (step 20). So the runner from York</text>
<text x="433" y="379" font-size="11.5" font-weight="normal" fill="#1b2a41" text-anchor="start">wasn&#39;t in gold.</text>
</g>
<g class="step">
<text x="425" y="398" font-size="11.5" font-weight="bold" fill="#b5322a" text-anchor="end">24</text>
<text x="433" y="398" font-size="11.5" font-weight="normal" fill="#1b2a41" text-anchor="start">Whoever finished 3rd wasn&#39;t from Bath or Leeds (steps</text>
<text x="433" y="413" font-size="11.5" font-weight="normal" fill="#1b2a41" text-anchor="start">16 and 17). The runner in gold was from Bath or Leeds</text>
<text x="433" y="428" font-size="11.5" font-weight="normal" fill="#1b2a41" text-anchor="start">(steps 2, 4 and 23). So the runner in gold didn&#39;t finish 3rd.</text>
</g>
<g class="step">
<text x="425" y="447" font-size="11.5" font-weight="bold" fill="#b5322a" text-anchor="end">25</text>
<text x="433" y="447" font-size="11.5" font-weight="normal" fill="#1b2a41" text-anchor="start">Cara and the runner in gold finished next to each other</text>
<text x="433" y="462" font-size="11.5" font-weight="normal" fill="#1b2a41" text-anchor="start">(clue 11). The runner in gold didn&#39;t finish 3rd or 5th (steps</text>
<text x="433" y="477" font-size="11.5" font-weight="normal" fill="#1b2a41" text-anchor="start">20 and 24). So Cara didn&#39;t finish 4th.</text>
</g>
<g class="step">
<text x="425" y="496" font-size="11.5" font-weight="bold" fill="#b5322a" text-anchor="end">26</text>
<text x="433" y="496" font-size="11.5" font-weight="normal" fill="#1b2a41" text-anchor="start">Whoever finished 4th wasn&#39;t Ann, Bob, Cara or Dev</text>
<text x="433" y="511" font-size="11.5" font-weight="normal" fill="#1b2a41" text-anchor="start">(steps 13, 14, 21 and 25). So Eli finished 4th.</text>
</g>
<g class="step">
<text x="425" y="530" font-size="11.5" font-weight="bold" fill="#b5322a" text-anchor="end">27</text>
<text x="433" y="530" font-size="11.5" font-weight="normal" fill="#1b2a41" text-anchor="start">The runner from Ripon finished immediately ahead of Eli</text>
<text x="433" y="545" font-size="11.5" font-weight="normal" fill="#1b2a41" text-anchor="start">(clue 15). Eli finished 4th (step 26). So the runner from</text>
<text x="433" y="560" font-size="11.5" font-weight="normal" fill="#1b2a41" text-anchor="start">Ripon finished 3rd.</text>
</g>
<g class="step">
<text x="425" y="579" font-size="11.5" font-weight="bold" fill="#b5322a" text-anchor="end">28</text>
<text x="433" y="579" font-size="11.5" font-weight="normal" fill="#1b2a41" text-anchor="start">Whoever finished 1st wasn&#39;t from Derby, Leeds, Ripon or</text>
<text x="433" y="594" font-size="11.5" font-weight="normal" fill="#1b2a41" text-anchor="start">York (steps 12, 16, 19 and 27). So the runner from Bath</text>
<text x="433" y="609" font-size="11.5" font-weight="normal" fill="#1b2a41" text-anchor="start">finished 1st.</text>
</g>
<g class="step">
<text x="425" y="628" font-size="11.5" font-weight="bold" fill="#b5322a" text-anchor="end">29</text>
<text x="433" y="628" font-size="11.5" font-weight="normal" fill="#1b2a41" text-anchor="start">Whoever finished 2nd wasn&#39;t from Bath, Leeds, Ripon or</text>
<text x="433" y="643" font-size="11.5" font-weight="normal" fill="#1b2a41" text-anchor="start">York (steps 16, 19, 27 and 28). So the runner from Derby</text>
<text x="433" y="658" font-size="11.5" font-weight="normal" fill="#1b2a41" text-anchor="start">finished 2nd.</text>
</g>
<g class="step">
<text x="425" y="677" font-size="11.5" font-weight="bold" fill="#b5322a" text-anchor="end">30</text>
<text x="433" y="677" font-size="11.5" font-weight="normal" fill="#1b2a41" text-anchor="start">The runner in gold and the runner from Derby finished</text>
<text x="433" y="692" font-size="11.5" font-weight="normal" fill="#1b2a41" text-anchor="start">next to each other (clue 3). The runner from Derby</text>
<text x="433" y="707" font-size="11.5" font-weight="normal" fill="#1b2a41" text-anchor="start">finished 2nd (step 29). The runner in gold didn&#39;t finish 3rd</text>
<text x="433" y="722" font-size="11.5" font-weight="normal" fill="#1b2a41" text-anchor="start">(step 24). So the runner in gold finished 1st.</text>
</g>
<g class="step">
<text x="425" y="741" font-size="11.5" font-weight="bold" fill="#b5322a" text-anchor="end">31</text>
<text x="433" y="741" font-size="11.5" font-weight="normal" fill="#1b2a41" text-anchor="start">Cara and the runner in gold finished next to each other</text>
<text x="433" y="756" font-size="11.5" font-weight="normal" fill="#1b2a41" text-anchor="start">(clue 11). The runner in gold finished 1st (step 30). So</text>
<text x="433" y="771" font-size="11.5" font-weight="normal" fill="#1b2a41" text-anchor="start">Cara finished 2nd.</text>
</g>
<g class="step">
<text x="425" y="790" font-size="11.5" font-weight="bold" fill="#b5322a" text-anchor="end">32</text>
<text x="433" y="790" font-size="11.5" font-weight="normal" fill="#1b2a41" text-anchor="start">Whoever finished 3rd wasn&#39;t Ann, Bob, Cara or Eli (steps</text>
<text x="433" y="805" font-size="11.5" font-weight="normal" fill="#1b2a41" text-anchor="start">3, 14, 26 and 31). So Dev finished 3rd.</text>
</g>
<g class="step">
<text x="425" y="824" font-size="11.5" font-weight="bold" fill="#b5322a" text-anchor="end">33</text>
<text x="433" y="824" font-size="11.5" font-weight="normal" fill="#1b2a41" text-anchor="start">Bob didn&#39;t finish 2nd, 3rd, 4th or 5th (steps 14, 26, 31 and</text>
<text x="433" y="839" font-size="11.5" font-weight="normal" fill="#1b2a41" text-anchor="start">32). So Bob finished 1st.</text>
</g>
<g class="step">
<text x="425" y="858" font-size="11.5" font-weight="bold" fill="#b5322a" text-anchor="end">34</text>
<text x="433" y="858" font-size="11.5" font-weight="normal" fill="#1b2a41" text-anchor="start">Cara finished 2nd (step 31). Cara wasn&#39;t in white (step</text>
<text x="433" y="873" font-size="11.5" font-weight="normal" fill="#1b2a41" text-anchor="start">5). So the runner in white didn&#39;t finish 2nd.</text>
</g>
<g class="step">
<text x="425" y="892" font-size="11.5" font-weight="bold" fill="#b5322a" text-anchor="end">35</text>
<text x="433" y="892" font-size="11.5" font-weight="normal" fill="#1b2a41" text-anchor="start">The runner from Ripon finished 3rd (step 27). The runner</text>
<text x="433" y="907" font-size="11.5" font-weight="normal" fill="#1b2a41" text-anchor="start">from Ripon was in blue (step 4). So the runner in blue</text>
<text x="433" y="922" font-size="11.5" font-weight="normal" fill="#1b2a41" text-anchor="start">finished 3rd.</text>
</g>
<g class="step">
<text x="425" y="941" font-size="11.5" font-weight="bold" fill="#b5322a" text-anchor="end">36</text>
<text x="433" y="941" font-size="11.5" font-weight="normal" fill="#1b2a41" text-anchor="start">Whoever finished 2nd wasn&#39;t in blue, green, gold or white</text>
<text x="433" y="956" font-size="11.5" font-weight="normal" fill="#1b2a41" text-anchor="start">(steps 6, 30, 34 and 35). So the runner in red finished 2nd.</text>
</g>
<g class="step">
<text x="425" y="975" font-size="11.5" font-weight="bold" fill="#b5322a" text-anchor="end">37</text>
<text x="433" y="975" font-size="11.5" font-weight="normal" fill="#1b2a41" text-anchor="start">Whoever finished 4th wasn&#39;t in red, blue, green or gold</text>
<text x="433" y="990" font-size="11.5" font-weight="normal" fill="#1b2a41" text-anchor="start">(steps 22, 30, 35 and 36). So the runner in white finished</text>
<text x="433" y="1005" font-size="11.5" font-weight="normal" fill="#1b2a41" text-anchor="start">4th.</text>
</g>
<g class="step">
<text x="425" y="1024" font-size="11.5" font-weight="bold" fill="#b5322a" text-anchor="end">38</text>
<text x="433" y="1024" font-size="11.5" font-weight="normal" fill="#1b2a41" text-anchor="start">Whoever finished 5th wasn&#39;t in red, blue, gold or white</text>
<text x="433" y="1039" font-size="11.5" font-weight="normal" fill="#1b2a41" text-anchor="start">(steps 30, 35, 36 and 37). So the runner in green finished</text>
<text x="433" y="1054" font-size="11.5" font-weight="normal" fill="#1b2a41" text-anchor="start">5th.</text>
</g>
</svg>
