// One singer, drawn as a peg doll. Lengths are centimeters, down from the top of the head, and
// match the outline that sight lines are checked against.
import ../rules/singer { Singer }

pub view Figure(singer: Singer) {
  live feet = singer.head_height()

  <g class="figure part-{singer.part.name}">
    <ellipse class="shadow" cy={@feet} rx="25" ry="5"/>
    if singer.mobility == :chair {
      <Seated feet={@feet}/>
    } else {
      <rect class="shoe" x="-12" y={@feet - 9} width="10" height="9" rx="4"/>
      <rect class="shoe" x="2" y={@feet - 9} width="10" height="9" rx="4"/>
      <path
        class="robe"
        d="M-6 25 Q-21 28 -21 42 L-22 {@feet - 9} Q0 {@feet - 2} 22 {@feet - 9} L21 42 Q21 28 6 25Z"
      />
      <path class="fold" d="M-9 76 L-11 {@feet - 10} M9 76 L11 {@feet - 10}"/>
    }
    <path class="collar" d="M-12 27.5 L0 35 L12 27.5 L6 24 L-6 24Z"/>
    <path class="music" d="M-15 54 L0 58 L15 54 V72 L0 76 L-15 72Z"/>
    <circle class="skin" cx="-15" cy="67" r="3.2"/>
    <circle class="skin" cx="15" cy="67" r="3.2"/>
    <Head singer={singer}/>
  </g>
}

view Seated(feet: Int) {
  <rect class="chair" x="-24" y="44" width="48" height={feet - 84} rx="4"/>
  <path class="chair" d="M-24 {feet - 46} h48 V{feet} h-4 v-38 h-40 v38 h-4Z"/>
  <rect class="shoe" x="-13" y={feet - 6} width="11" height="9" rx="4"/>
  <rect class="shoe" x="2" y={feet - 6} width="11" height="9" rx="4"/>
  <path
    class="robe"
    d="M-6 25 Q-20 28 -20 42 L-21 {feet - 44} L-17 {feet - 6} H17 L21 {feet - 44} L20 42 Q20 28 6 25Z"
  />
  <path class="fold" d="M-18 {feet - 42} Q0 {feet - 36} 18 {feet - 42}"/>
}

// Every style has the same outline, so none hides more of anyone than another.
type HairStyle = side_parting | middle_parting | fringe | cropped | curly

// The face, from its left temple along the hairline to its right.
table face_of(style: HairStyle) -> Literal {
  :side_parting   => "M-10 11 Q-3 9 2 4.5 Q6 9 10 11"
  :middle_parting => "M-10 11 Q-2 9 0 3 Q2 9 10 11"
  :fringe         => "M-10 11 L-8.5 8.5 H8.5 L10 11"
  :cropped        => "M-10 11 L-7.5 6 Q0 4.5 7.5 6 L10 11"
  :curly          => "M-10 11 q3 0 3 -4 q3 2 4.5 -1.5 q2.5 3 5 0 q1.5 3.5 4.5 1.5 q0 4 3 4"
}

table HairColor | fill: Literal {
  brown         | "#6b4a35"
  black         | "#26201e"
  fair          | "#c9a04e"
  gray          | "#99948f"
  auburn        | "#9a4726"
  dark          | "#44302a"
  sandy         | "#9c7546"
}

view Head(singer: Singer) {
  // The id alone picks them, so a singer keeps their hair wherever they stand.
  live style = HairStyle.all[singer.id % HairStyle.all.size]
  live color = HairColor.all[singer.id % HairColor.all.size]
  live mouth = match singer.confidence {
    :unsure => 0.9
    :steady => 2.0
    :strong => 3.0
  }

  <rect class="skin" x="-4" y="20" width="8" height="9" rx="4"/>
  <ellipse class="hair" fill={@color.fill} cy="11" rx="11.5" ry="11"/>
  if @style == :cropped { <path class="skin" d="M-11.5 11 A11.5 11 0 0 0 11.5 11Z"/> }
  <path class="skin face" d="{face_of(@style)} A10 13 0 0 1 -10 11Z"/>
  <circle class="feature" cx="-4" cy="12" r="1.15"/>
  <circle class="feature" cx="4" cy="12" r="1.15"/>
  <ellipse class="mouth" cy="18.5" rx="2.1" ry={@mouth}/>
}
