// The sample's footage, which is painted as it plays. Each backdrop fills a 320 by 180 picture, and
// moves by `time`, which is in seconds. Their skies are in picture.css.
import ../rules/episode { Backdrop }

pub view Painting(backdrop: Backdrop, time: F64) {
  match backdrop {
    :harbor => <Harbor time={time}/>
    :lighthouse => <Headland time={time}/>
    :cottage => <Cottage time={time}/>
    :open_sea => <OpenSea time={time}/>
    :storm => <Storm time={time}/>
    :cave => <Cave time={time}/>
  }
}

view Harbor(time: F64) {
  <circle cx="232" cy="98" r="34" fill="#ffd9a0" opacity="0.25"/>
  <circle cx="232" cy="98" r="20" fill="#ffe7b8"/>
  <Waves y={108.0} height={1.5} drift={time * 3.0} color="#8a4a6b"/>
  <path d="M214 116h36M220 123h24M226 130h13" stroke="#ffd9a0" stroke-width="1.5" opacity="0.6"/>
  <path
    fill="#2b1838"
    d="M0 140V70l14-13 14 13v12l12-11 12 11V58l7-22 7 22v30l14-12 14 12v10l12-10 12 10v34h74v8z"
  />
  <path
    fill="#ffc966"
    d="M10 80h7v9h-7zM36 92h7v9h-7zM57 64h4v8h-4zM76 96h7v9h-7zM103 106h6v8h-6z"
  />
  <g transform="translate(262 {128.0 + time.sin()})" fill="#2b1838">
    <path d="M-22 0h44l-7 9h-30zM-1 0v-42l20 37H1v5zM-4-34v29h-14z"/>
  </g>
  <Waves y={138.0} height={2.0} drift={time * -4.0} color="#3d2247"/>
  <Figure x={150.0} y={132.0} size={0.8} color="#2b1838"/>
  <Figure x={172.0} y={132.0} size={1.05} color="#2b1838"/>
}

view Headland(time: F64) {
  reach = (time * 0.6).sin() * 130.0 - 190.0

  <path
    stroke="#dfe8ff"
    stroke-linecap="round"
    stroke-width="1.2"
    opacity="0.8"
    d="M18 22h0M52 48h0M84 14h0M120 36h0M151 12h0M188 28h0M214 10h0M292 18h0M306 52h0M30 78h0M104 70h0"
  />
  <path d="M52 16a12 12 0 1 0 12 17 10 10 0 0 1-12-17z" fill="#f4ecd0"/>
  <Waves y={128.0} height={2.0} drift={time * 3.0} color="#16305a"/>
  <path d="M262 50l{reach} -26v52z" fill="#ffe9a8" opacity="0.2"/>
  <path d="M262 50l{reach} -11v22z" fill="#ffe9a8" opacity="0.2"/>
  <Tower x={262.0} y={122.0} size={1.0}/>
  <path d="M190 180l18-38 16-8 10-14h52l14 8 20 2v50z" fill="#070d1d"/>
  <Waves y={156.0} height={3.0} drift={time * -5.0} color="#0c1c3a"/>
}

view Cottage(time: F64) {
  sway = (time * 1.5).sin() * 2.0

  <rect x="34" y="28" width="68" height="66" rx="3" fill="#16294d"/>
  <circle cx="84" cy="44" r="6" fill="#f4ecd0"/>
  <path
    d="M34 28h68v66H34zM68 28v66M34 61h68M27 96h82"
    fill="none"
    stroke="#2a150d"
    stroke-width="4"
  />
  <path
    d="M236 56h62v4h-62zM242 38h7v18h-7zM251 34h6v22h-6zM260 40h8v16h-8zM278 44h13v12h-13z"
    fill="#2a150d"
  />
  <circle cx="168" cy="58" r={44.0 + sway} fill="#ffcf7a" opacity="0.16"/>
  <circle cx="168" cy="58" r="8" fill="#ffe9b3"/>
  <path d="M167 0h2v42l16 16h-34l16-16z" fill="#2a150d"/>
  <path d="M0 150h320v30H0zM126 118h86v5h-7v28h-5v-28h-62v28h-5v-28h-7z" fill="#1d0e09"/>
  <path d="M156 109h12v5a5 5 0 0 1-5 4h-2a5 5 0 0 1-5-4z" fill="#f3e2c4"/>
  <path d="M162 106q{sway + 3.0} -5 0 -9t0 -9" fill="none" stroke="#f3e2c4" opacity="0.5"/>
  <Figure x={108.0} y={151.0} size={1.9} color="#1d0e09"/>
  <Figure x={236.0} y={151.0} size={2.4} color="#1d0e09"/>
}

view OpenSea(time: F64) {
  <circle cx="70" cy="62" r="17" fill="#fffbe9" opacity="0.9"/>
  <path
    d="M110 44h70M140 53h90M20 30h50"
    stroke="#fff"
    stroke-width="5"
    stroke-linecap="round"
    opacity="0.35"
  />
  <Waves y={98.0} height={1.5} drift={time * 2.0} color="#5aa6ab"/>
  <g transform="translate(262 108) rotate({(time * 1.3).sin() * 9.0})">
    <path d="M-11 4h22l-2-7h-2l-5-24h-4l-5 24h-2z" fill="#b8443c"/>
  </g>
  <Waves y={110.0} height={2.5} drift={time * -4.0} color="#3b8791"/>
  <Boat x={146.0} y={124.0} tilt={time.sin() * 3.0} color="#12343f"/>
  <Waves y={134.0} height={4.0} drift={time * 7.0} color="#246674"/>
  <Waves y={158.0} height={5.0} drift={time * -9.0} color="#17495a"/>
}

view Storm(time: F64) {
  <path
    d="M0 0h320v30q-30 22-64 6-34 24-74 2-40 22-80 0-44 20-102-4z"
    fill="#141b24"
    opacity="0.7"
  />
  <Tower x={48.0} y={108.0} size={0.55}/>
  <path d="M0 130v-18l24-6h44l26 24z" fill="#10161d"/>
  <Waves y={116.0} height={9.0} drift={time * 14.0} color="#35505c"/>
  <Boat
    x={196.0}
    y={118.0 + (time * 1.6).cos() * 4.0}
    tilt={(time * 1.6).sin() * 13.0}
    color="#0b1117"
  />
  <Waves y={134.0} height={13.0} drift={time * 24.0} color="#223843"/>
  <Waves y={162.0} height={15.0} drift={time * 34.0} color="#13232c"/>
  <path
    stroke="#c9dae4"
    stroke-width="0.6"
    stroke-dasharray="9 31"
    stroke-dashoffset={time * -130.0}
    opacity="0.5"
    d="M40-9-20 190M80-30 12 190M110-3 52 190M150-22 86 190M180-14 120 190M220-37 152 190M250-5 192 190M290-26 226 190M320-17 260 190M360-33 292 190"
  />
}

view Cave(time: F64) {
  <path d="M146 0h30l44 140H104z" fill="#a9fff0" opacity="0.1"/>
  <g transform="translate(162 8) rotate({(time * 1.4).sin() * 8.0})" fill="#c9a24b">
    <path d="M-1 0h2v36q15 2 16 22t8 24h-50q7-4 8-24t16-22z"/>
    <circle cy="85" r="4"/>
  </g>
  <Waves y={134.0} height={1.5} drift={time * 3.0} color="#1c7f7a"/>
  <path
    fill="#04141a"
    fill-rule="evenodd"
    d="M0 0h320v180H0zM112 146l-8-8H52L36 100l14-40 14 12 6-34 22-10 8 20 12-30 50-8 44 10 10 26 10-18 34 22 8 30 16 26-12 44-50 18h-80z"
  />
  <Figure x={84.0} y={139.0} size={1.2} color="#04141a"/>
  <circle cx="97" cy="122" r={13.0 + (time * 5.0).sin()} fill="#ffd98a" opacity="0.25"/>
  <circle cx="97" cy="122" r="2.6" fill="#ffe9b3"/>
}

// The path is two wavelengths wider than the picture, so that it can slide by one either way.
view Waves(y: F64, height: F64, drift: F64, color: Literal) {
  shift = drift - (drift / 80.0).floor() * 80.0 - 80.0

  <path
    fill={color}
    d="M{shift} {y}q20 {-height} 40 0t40 0 40 0 40 0 40 0 40 0 40 0 40 0 40 0 40 0V180H{shift}z"
  />
}

// `x` and `y` are where its feet are.
view Figure(x: F64, y: F64, size: F64, color: Literal) {
  <g transform="translate({x} {y}) scale({size})" fill={color}>
    <circle cy="-26" r="3.6"/>
    <path d="M-3-22h6q3 1 3.5 15H3v7H1v-7h-2v7h-2v-7h-3.5q.5-14 3.5-15z"/>
  </g>
}

view Boat(x: F64, y: F64, tilt: F64, color: Literal) {
  <g transform="translate({x} {y}) rotate({tilt})">
    <Figure x={-14.0} y={8.0} size={0.95} color={color}/>
    <Figure x={12.0} y={9.0} size={1.15} color={color}/>
    <path d="M-38-5q38 6 78-2-6 19-22 19h-42q-11-2-14-17z" fill={color}/>
  </g>
}

view Tower(x: F64, y: F64, size: F64) {
  <g transform="translate({x} {y}) scale({size})">
    <circle cy="-72" r="15" fill="#ffe9a8" opacity="0.3"/>
    <path d="M-13 0l5-64H8l5 64z" fill="#cfd3dc"/>
    <path d="M-12-13l1-13h22l1 13zM-10-39l1-13H9l1 13z" fill="#a83a3a"/>
    <path d="M-6-77H6v11H-6z" fill="#fff3c4"/>
    <path d="M-11-67h22v4h-22zM-9-77l9-9 9 9z" fill="#070d1d"/>
  </g>
}
