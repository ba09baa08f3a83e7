// The words that crews use, in English, in Filipino and with the vowels left out.
import json { Json }

pub table Role | label: Str {
  part         | "A part"
  damage       | "Damage"
  repair       | "Work done"
  other        | "Something else"
}

pub table Meaning | role: Role | gloss: Str {
  pole            | :part      | "pole"
  crossarm        | :part      | "crossarm"
  wire            | :part      | "wire"
  fallen          | :damage    | "fallen"
  leaning         | :damage    | "leaning"
  down            | :damage    | "down"
  broken          | :damage    | "broken"
  damaged         | :damage    | "damaged"
  snapped         | :damage    | "wire snapped"
  needed          | :damage    | "needed"
  erected         | :repair    | "erected"
  straightened    | :repair    | "straightened"
  restrung        | :repair    | "restrung"
  replaced        | :repair    | "replaced"
  fixed           | :repair    | "fixed"
  ok              | :repair    | "OK"
  negation        | :other     | "not"
  hedge           | :other     | "planned or unsure"
  also            | :other     | "and"
  through         | :other     | "through"
  between         | :other     | "between"
  unit            | :other     | "a quantity"
  filler          | :other     | "nothing that matters"
}

pub Meaning is Json

pub fn Meaning.spellings(self) -> List<Text> {
  rows = if self == :filler { fillers.join(", ") } else { listed_for(self) }
  rows.split(',').list().map(spelling => "{spelling.trim()}")
}

// "Tayo" is left out on purpose. It means both "stand" and "we", so it mustn't close a job.
table listed_for(meaning: Meaning) -> Text {
  :pole         => "pole, poles, poste, pste, pst, post, posts, pole no., poste no."
  :crossarm     => "crossarm, crossarms, cross-arm, cross-arms, xarm, xarms, x-arm, xrm, arm, krosarm"
  :wire         =>
    "wire, wires, wyr, kawad, kwad, kwd, kable, cable, linya, conductor, cond, span, " + "spans"
  :fallen       => "tumba, tmba, natumba, ntumba, n2mba, 2mba, nakatumba, buwal, nabuwal, toppled"
  :leaning      => "tagilid, tgld, nakatagilid, tumagilid, hilig, nakahilig, leaning, lean, tilted"
  :down         => "down, dwn, dn, downed, fell, fallen, bagsak, bgsk, bumagsak, laglag, nalaglag"
  :broken       => "broken, brkn, brk, broke, snapped, bali, nabali, biyak, wasak"
  :damaged      => "damaged, damage, dmg, dmgd, cut, sira, nasira, putol, ptol, ptl, naputol"
  :snapped      => "lagot, nalagot, patid, napatid, line down, lines down, line cut, putol line"
  :needed       => "need, needs, needed, replace, kailangan, kelangan, klngn, palitan, di pa tapos, "
    + "for repair, for replacement"
  :erected      => "erected, naitayo, natayo, ntayo, itinayo, nakatayo na, nkatayo na"
  :straightened => "straightened, plumbed, naituwid, natuwid, tuwid na, diretso na"
  :restrung     => "restrung, strung, spliced, nadugtong, naidugtong, nahila na"
  :replaced     => "replaced, rplcd, installed, napalitan, npalitan, pinalitan, naikabit, nakabit"
  :fixed        => "fixed, fxd, repaired, rprd, restored, ayos na, ayus na, naayos, nagawa, gawa na, "
    + "ok na, okay na, oks na, tapos na, tpos na"
  :ok           => "ok, okay, oks, done, ayos, ayus"
  :negation     => "not, no, isnt, hindi, hndi, hnd, di, wala, wla, walang, except, maliban"
  :hedge        => "will, be, tomorrow, later, ongoing, almost, maybe, if, bukas, bkas, mamaya, mya, "
    + "baka, yata, ata, sana, halos, kung, pag, kapag, ba, inaayos, aayusin, papalitan, ginagawa"
  :also         => "and, n, at, saka, tsaka, pati"
  :through      => "to, thru, through, til, until, hanggang, hangang, hnggng, gang"
  :between      => "between, btwn, bet, pagitan"
  :unit         => "pc, pcs, piraso, m, meters, metro, mtrs"
  :filler       => ""
}

const fillers: List<Text> = [
  "ang, ng, mga, sa, na, pa, po, ho, ay, din, rin, lang, lng, naman, nmn, pala, yung, ung, yun",
  "may, meron, mula, lahat, lht, pero, kami, kmi, namin, nmin, dito, d2, doon, dun, daw, raw",
  "kanina, knina, ngayon, ngaun, ulit, uli, pareho, malapit, tapat, tabi, salamat, slmt, ingat",
  "the, is, are, was, were, has, have, been, of, on, in, by, for, from, near, with, we, all",
  "both, also, but, now, still, yet, again, already, new, pls, please, thanks, tnx, ty, copy",
  "sir, maam, boss, update, report, line, feeder, brgy., barangay, sitio, p., bagong, pang",
  "ok kami, ok na kami, ok lang kami",
  "no power, no signal, wala kuryente, walang kuryente, wala signal, walang signal, wla signal",
]
