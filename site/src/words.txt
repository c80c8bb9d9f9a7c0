# The word bank. Dots divide a word into its sounds, which are named in sounds.stet. A star marks a
# word that can only be known by sight, and a picture may follow an equals sign. Each heading is a
# Role from bank.stet. Forms with an added s, such as "pigs" and "hops", are made from these. A
# silent e is written with its vowel, as in b.a_e.k. teams.stet and saying.stet say which divisions
# are refused.

[name]
P.a.t P.i.p N.a.t N.a.n S.a.m P.a.m T.i.m D.a.n S.i.d S.t.a.n T.o.m D.o.t K.i.m D.a.d M.o.m
B.e.n M.e.g T.e.d N.e.d G.u.s R.o.n B.o.b D.e.b H.a.l F.r.e.d F.r.a.n G.r.a.n M.a.x J.e.n V.a.l
L.i.z J.i.ll B.i.ll T.e.ss J.e.ff J.a.ck R.i.ck Ch.a.d J.o.sh B.e.th S.e.th H.a.nk M.i.tch
K.a_e.t J.a_e.k M.i_e.k G.ai.l J.ay L.ee J.oa.n M.ar.k B.er.t K.ir.k R.oy D.aw.n

[animal]
a.n.t=🐜 c.a.t=🐱 d.o.g=🐶 p.i.g=🐷 r.a.t=🐀 h.e.n=🐔 b.a.t=🦇 b.u.g=🐛 p.u.p=🐕 c.u.b=🐻 r.a.m=🐏
h.o.g=🐖 p.u.g=🐶 e.l.k=🦌 f.r.o.g=🐸 c.r.a.b=🦀 s.l.u.g=🐌 c.l.a.m=🐚 i.n.s.e.c.t=🐞 r.o.b.i.n=🐦
f.o.x=🦊 o.x=🐂 y.a.k=🐃 s.qu.i.d=🦑 d.u.ck=🦆 g.u.ll=🐦 ch.i.ck=🐤 f.i.sh=🐟 ch.i.m.p=🐒 m.o.th=🦋
sh.r.i.m.p=🦐 s.k.u.nk=🦨 ch.i.p.m.u.nk=🐿️ a_e.p=🦍 s.n.a_e.k=🐍 wh.a_e.l=🐳 m.o_e.l m.u_e.l=🐴
s.n.ai.l=🐌 b.ee=🐝 sh.ee.p=🐑 ee.l s.ea.l g.oa.t=🐐 t.oa.d=🐸 c.r.ow_snow=🐦 sh.ar.k=🦈 s.t.or.k
b.ir.d=🐦 h.a.m.s.t.er=🐹 l.o.b.s.t.er=🦞 r.oo.s.t.er=🐓 c.ow=🐮 ow.l=🦉 h.ou.n.d=🐕 h.aw.k=🦅

[person]
k.i.d=🧒 e.l.f=🧝 g.o.b.l.i.n=🍄 d.e.n.t.i.s.t=🦷 v.e.t k.i.ng=🤴 w.i.tch=🧙 qu.ee.n=👸
c.oa.ch f.ar.m.er=🚜 m.o.n.s.t.er=👾 c.oo_book.k=🍳 c.l.ow.n=🤡

[thing]
p.a.n=🍳 p.i.n=📌 t.i.n=🥫 m.a.p=🗺️ m.a.t s.t.a.m.p p.o.t=🍲 m.o.p=🧹 c.a.p=🧢 c.a.n=🥫 p.e.n=🖊️
n.e.t=🥅 c.u.p=🥤 m.u.g=☕ r.u.g h.a.t=🎩 b.a.g=👜 b.u.n=🍞 b.i.b f.a.n f.i.g l.i.d l.o.g d.r.u.m=🥁
f.l.a.g=🚩 l.a.m.p=💡 p.l.u.m b.e.l.t g.i.f.t=🎁 s.l.e.d=🛷 p.l.a.n.t=🌱 n.a.p.k.i.n l.a.p.t.o.p=💻
p.u.m.p.k.i.n=🎃 c.a.c.t.u.s=🌵 w.i.g y.a.m=🍠 b.o.x=📦 v.e.s.t t.w.i.g s.o.ck=🧦 r.o.ck
s.t.i.ck b.r.i.ck=🧱 c.l.o.ck=⏰ b.e.ll=🔔 d.o.ll d.r.e.ss=👗 m.u.ff.i.n=🧁 sh.e.ll=🐚 d.i.sh=🍽️
b.r.u.sh=🖌️ r.i.ng=💍 c.a_e.k=🎂 c.a_e.p r.a_e.k g.r.a_e.p=🍇 k.i_e.t=🪁 b.i_e.k=🚲 b.o_e.n=🦴
r.o_e.p r.o_e.s_bugs=🌹 c.u_e.b=🧊 p.ai.l t.r.ay b.ee.t wh.ee.l p.ea.ch=🍑 l.ea.f=🍃 b.ea.n c.oa.t=🧥
b.ow_snow.l=🥣 s.t.ar=⭐ j.ar s.c.ar.f=🧣 f.or.k=🍴 h.or.n=🎺 sh.ir.t=👕 t.ur.n.i.p
b.oo.t=👢 s.p.oo.n=🥄 b.r.oo.m=🧹 b.oo_book.k=📖 c.r.ow.n=👑 c.oi.n=💰 t.oy=🧸 s.t.r.aw

[food]
h.a.m=🍖 j.a.m=🍓 m.i.l.k=🥛 f.i.g.s_bugs p.l.u.m.s_bugs y.a.m.s_bugs=🍠 g.r.a.ss=🌱 f.i.sh=🐟
ch.i.p.s=🍟 l.u.n.ch=🥪 c.a_e.k=🎂 g.r.a_e.p.s=🍇 h.ay=🌾 b.ee.f=🥩 b.ea.n.s_bugs t.oa.s.t=🍞
oa.t.s c.or.n=🌽 p.o.p.c.or.n=🍿

[muck]
s.a.n.d=🏖️ m.u.d f.o.g j.a.m=🍓 g.r.a.ss=🌱 s.l.u.sh i.nk s.l.i_e.m r.ai.n=🌧️ p.ai.n.t=🎨 h.ay=🌾
s.n.ow_snow=⛄ d.ir.t g.oo oi.l

[container]
p.a.n=🍳 p.i.t t.i.n=🥫 p.o.t=🍲 p.o.n.d c.o.t t.e.n.t=⛺ n.e.t=🥅 n.e.s.t c.u.p=🥤 m.u.g=☕ d.e.n
h.u.t=🏠 h.a.t=🎩 b.a.g=👜 t.u.b=🛁 c.a.b=🚕 v.a.n=🚐 j.e.t=✈️ b.o.x=📦 w.e.b=🕸️ s.a.ck s.o.ck=🧦
t.r.u.ck=🚚 w.e.ll sh.e.d b.a.th=🛁 s.i.nk t.a.nk d.i.tch c.a_e.v l.a_e.k h.o_e.l t.r.ee=🌳 j.ee.p=🚙
t.ea.p.o.t b.oa.t=⛵ c.ar=🚗 b.ar.n f.or.t=🏰 p.oo.l b.oo.t=👢

[surface]
m.a.t m.a.p=🗺️ s.t.e.p r.u.g b.e.d=🛏️ b.u.s=🚌 l.o.g d.r.u.m=🥁 r.a.f.t s.l.e.d=🛷 d.e.s.k s.t.u.m.p
p.u.m.p.k.i.n=🎃 b.o.x=📦 r.o.ck d.o.ck h.i.ll=⛰️ sh.i.p=🚢 b.e.n.ch sh.e.l.f p.a.th s.w.i.ng
c.a_e.k=🎂 p.l.a_e.n=✈️ s.l.i_e.d t.r.ai.n=🚂 l.ea.f=🍃 r.oa.d s.t.ar=⭐ p.or.ch r.oo.f
s.t.oo.l c.l.ou.d=☁️ c.ou.ch=🛋️ l.aw.n

[place]
p.o.n.d c.a.m.p=⛺ p.i.c.n.i.c=🧺 d.u.m.p m.i.ll sh.o.p=🏪 b.a.nk=🏦 l.a_e.k b.ea.ch=🏖️ p.ar.k=🌳
f.ar.m=🚜 z.oo=🦒 p.oo.l

[look]
t.a.n d.a.m.p r.e.d b.i.g h.o.t f.l.a.t s.o.f.t w.e.t b.l.a.ck p.i.nk l.o.ng
wh.i_e.t c.u_e.t g.r.ay g.r.ee.n c.l.ea.n b.r.igh.t d.ar.k sh.or.t c.oo.l b.r.ow.n r.ou.n.d
*little *blue *yellow

[mood]
s.a.d m.a.d g.l.a.d f.a.s.t f.u.n l.o.s.t qu.i.ck s.t.u.ck r.i.ch s.t.r.o.ng b.r.a_e.v l.a_e.t
s.w.ee.t n.ea.t s.l.ow_snow s.m.ar.t g.oo_book.d l.ou.d p.r.ou.d *funny

[number]
t.e.n s.i.x th.r.ee f.i_e.v n.i_e.n *two

[noise]
p.o.p b.a.m y.u.m z.a.p s.p.l.a.t p.l.o.p y.u.ck qu.a.ck b.u.zz h.i.ss s.p.l.a.sh c.r.a.sh b.a.ng
d.i.ng h.o.nk b.ee.p m.oo b.oo b.oo.m z.oo.m w.oo_book.f w.ow oi.nk

[act]
t.a.p s.i.t=💺 n.a.p=😴 s.p.i.n=🌀 s.n.a.p s.t.a.n.d s.t.a.m.p d.i.g=⛏️ n.o.d s.t.o.p=🛑 s.k.i.p
s.t.o.m.p c.a.m.p=⛺ r.u.n=🏃 h.o.p=🐇 h.u.m=🎵 g.r.i.n=😁 r.e.s.t=😴 d.r.u.m=🥁 c.l.a.p=👏 f.l.i.p
f.l.o.p s.l.i.p t.r.i.p j.o.g=🏃 j.u.m.p=🦘 s.w.i.m=🏊 y.a.p y.e.ll=📣 k.i.ck=⚽ qu.a.ck=🦆 p.u.ff
b.u.zz=🐝 sh.o.p=🛒 ch.a.t=💬 d.a.sh=💨 s.p.l.a.sh=💦 s.i.ng=🎤 w.i.nk=😉 th.i.nk=💭 b.l.i.nk
s.t.r.e.tch s.k.a_e.t=⛸️ w.a_e.v=👋 h.i_e.d=🙈 s.m.i_e.l=😊 d.i_e.v=🤿 j.o_e.k=😂 w.ai.t p.ai.n.t=🎨
p.l.ay s.l.ee.p=😴 s.w.ee.p=🧹 r.ea.d=📖 d.r.ea.m=💭 l.ea.p s.igh f.l.oa.t c.r.oa.k g.l.ow_snow
b.ar.k m.ar.ch s.n.or.t wh.i.s.p.er t.w.ir.l ch.ir.p b.ur.p s.ur.f=🏄 m.oo h.oo.t c.oo_book.k=🍳
h.ow.l g.r.ow.l sh.ou.t p.oi.n.t y.aw.n=🥱 c.r.aw.l

[acted]
s.a.t=💺 s.p.a.t d.u.g=⛏️ s.p.u.n=🌀 r.a.n=🏃 h.i.d=🙈 s.l.i.d s.l.e.p.t=😴 s.w.a.m=🏊 f.e.ll s.a.ng=🎤
s.t.oo_book.d

[handle]
t.a.p p.a.t t.i.p s.p.i.n d.i.p s.p.o.t g.e.t d.r.o.p d.r.a.g m.e.n.d g.r.a.b h.u.g l.i.f.t f.l.i.p
f.i.x p.a.ck p.i.ck k.i.ck s.e.ll t.o.ss b.r.i.ng f.e.tch c.a.tch t.a_e.k m.a_e.k
sh.a_e.k h.i_e.d p.o_e.k p.ai.n.t k.ee.p n.ee.d c.l.ea.n th.r.ow_snow c.oo_book.k d.r.aw

[handled]
g.o.t h.a.d h.i.d b.i.t l.o.s.t k.e.p.t h.e.l.d m.a_e.d a_e.t b.r.o_e.k t.oo_book.k sh.oo_book.k
f.ou.n.d s.aw

[meet]
p.a.t t.a.g s.p.o.t p.e.t h.u.g h.e.l.p k.i.ss t.r.i.ck b.r.u.sh th.a.nk ch.a_e.s w.a_e.k f.ee.d
m.ee.t t.ea.ch d.r.aw

[met]
m.e.t f.e.d l.o.s.t w.o_e.k f.ou.n.d s.aw

[eat]
g.e.t g.u.l.p g.r.a.b m.i.x s.n.i.ff m.u.n.ch ch.o.m.p ea.t s.t.ir s.l.ur.p c.oo_book.k

[article]
*the *a a.n

# Words that the sentence patterns ask for by name.
[helper]
a.t i.t i.n o.n a.n.d c.a.n g.o.t g.e.t d.i.d n.o.t u.p i.s_bugs h.a.s_bugs h.i.s_bugs w.e.n.t w.i.ll s.p.e.ll
y.e.ll.s_bugs w.i.th th_this.i.s th_this.a.t l.i_e.k l.i_e.k.s s.ee l.oo_book.k f.or m.oo.n
*I *to *my *said *was *you *we *he *she *me *go *no *of *are *they *have *do *what *where *who
*here *come *one *love *want *put *into *from *there

# Words that are only used in chains, unless one is on her list of sight words.
[link]
s.a.p s.i.p n.i.p p.i.p s.n.i.p s.p.a.n p.a.n.t p.a.s.t a.m d.i.m d.a.m p.a.d m.i.s.t m.i.n.t m.a.s.t
g.a.p g.a.s s.a.g n.a.g t.o.p d.o.t p.o.d c.o.d c.o.g k.i.t s.k.i.n s.k.i.d s.k.i.m s.c.a.n p.o.p
s.e.t m.e.n p.e.g e.n.d s.e.n.d s.e.n.t d.e.n.t t.e.s.t p.e.s.t s.u.n n.u.t c.u.t g.u.m t.u.g s.u.m
u.s d.u.s.t m.u.s.t r.u.s.t r.a.g r.i.p r.i.m r.i.d r.o.d r.o.t r.u.b r.i.b t.r.a.p t.r.i.m t.r.o.t
d.r.i.p g.r.i.p c.r.o.p h.i.m h.i.p h.a.n.d h.u.n.t b.a.d b.e.g b.e.t b.i.n b.u.d b.u.t t.a.b d.a.b
s.o.b c.o.b b.a.n.d b.e.n.d b.e.s.t b.u.m.p f.i.t f.i.n i.f f.i.s.t l.a.p l.e.g l.e.t l.e.d l.i.p l.i.t
l.o.t l.a.b p.a.l l.a.n.d l.a.s.t l.i.s.t l.e.f.t l.u.m.p m.e.l.t f.e.l.t p.l.a.n p.l.u.g c.l.i.p
c.l.u.b f.l.a.p s.l.a.m s.l.i.m s.l.o.t b.l.o.b j.o.b j.i.g j.a.b j.o.t j.u.s.t v.a.t w.i.n w.a.g
w.e.s.t w.i.n.d t.w.i.n w.a.x t.a.x a.x y.e.s y.e.t y.i.p z.i.p z.i.g z.a.g qu.i.t qu.i.z qu.i.p
qu.i.ll qu.i.l.t a.s_bugs b.a.ck t.a.ck r.a.ck n.e.ck p.e.ck d.e.ck s.i.ck t.i.ck l.o.ck l.u.ck
t.u.ck s.n.a.ck s.t.a.ck t.r.a.ck b.l.o.ck c.l.i.ck c.l.u.ck o.ff h.u.ff c.u.ff s.t.u.ff s.t.i.ff
f.l.u.ff b.l.u.ff c.l.i.ff t.e.ll f.i.ll s.p.i.ll s.t.i.ll s.m.e.ll d.u.ll m.e.ss l.e.ss m.i.ss
f.u.ss b.o.ss m.o.ss l.o.ss p.a.ss c.l.a.ss g.l.a.ss p.r.e.ss f.i.zz f.u.zz j.a.zz f.r.i.zz wh.i.zz
sh.u.t sh.i.n sh.o.t sh.a.ck sh.o.ck w.i.sh c.a.sh m.a.sh r.a.sh a.sh r.u.sh h.u.sh m.u.sh f.l.a.sh
ch.i.p ch.i.n ch.o.p ch.u.g ch.e.ck ch.i.ll ch.e.ss ch.e.s.t ch.a.m.p m.u.ch s.u.ch b.u.n.ch p.i.n.ch
i.n.ch th.i.n th.i.ck th.u.d th.u.m.p th.i.ng m.a.th c.l.o.th th_this.e.n th_this.e.m th_this.a.n
wh.e.n wh.i.p wh.i.ch wh.a.m wh.a.ck wh.i.ff w.i.ng s.o.ng r.a.ng h.a.ng f.a.ng s.u.ng h.u.ng l.u.ng
s.t.i.ng l.i.nk r.i.nk s.a.nk b.u.nk j.u.nk s.u.nk d.r.i.nk s.t.i.nk m.a.tch p.a.tch h.a.tch b.a.tch
p.i.tch i.tch h.u.tch b.a_e.k t.a_e.p c.a_e.n m.a_e.n n.a_e.m g.a_e.m s.a_e.m c.a_e.m g.a_e.t d.a_e.t
g.a_e.v s.a_e.v sh.a_e.p p.l.a_e.t p.i_e.n f.i_e.n l.i_e.n m.i_e.n v.i_e.n d.i_e.m t.i_e.m l.i_e.m
r.i_e.d s.i_e.d w.i_e.d b.i_e.t h.i_e.k r.i_e.p p.i_e.p w.i_e.p sh.i_e.n h.i_e.v h.o_e.p h.o_e.m
n.o_e.t n.o_e.s_bugs h.o_e.s_bugs r.o_e.d r.o_e.b c.o_e.n p.o_e.l s.t.o_e.n th_this.o_e.s_bugs
m.u_e.t f.u_e.m t.ai.l s.ai.l m.ai.l n.ai.l r.ai.l m.ai.n p.ai.d ch.ai.n b.r.ai.n d.ay s.ay w.ay m.ay
p.ay l.ay s.t.ay c.l.ay f.ee.t f.ee.l h.ee.l p.ee.l s.ee.d w.ee.d w.ee.k s.ee.n d.ee.p p.ee.p sh.ee.t
ch.ee.k t.ee.th f.r.ee s.ea t.ea p.ea s.ea.t h.ea.t m.ea.t b.ea.t b.ea.k b.ea.d m.ea.l t.ea.m ea.ch
r.ea.ch h.igh n.igh.t l.igh.t r.igh.t m.igh.t t.igh.t s.igh.t f.l.igh.t s.oa.p s.oa.k oa.k l.oa.d
l.oa.f g.oa.l c.oa.l l.ow_snow m.ow_snow t.ow_snow sh.ow_snow b.l.ow_snow g.r.ow_snow f.l.ow_snow
f.ar ar.m ar.t c.ar.t c.ar.d h.ar.d y.ar.d y.ar.n p.ar.t d.ar.t m.ar.k h.ar.p sh.ar.p s.t.ar.t
b.or.n t.or.n th.or.n c.or.k s.or.t p.or.t s.p.or.t h.er h.er.d
f.er.n t.er.m p.er.ch p.er.k s.t.er.n s.ir f.ir f.ir.m th.ir.d s.k.ir.t s.w.ir.l f.ur t.ur.n b.ur.n
c.ur.l c.ur.b h.ur.t t.ur.f t.oo s.oo.n n.oo.n r.oo.m r.oo.t f.oo.d m.oo.d t.oo.l h.oo.p l.oo.p
t.oo.th h.oo_book.k h.oo_book.d w.oo_book.d w.oo_book.l f.oo_book.t n.ow h.ow d.ow.n t.ow.n g.ow.n
f.r.ow.n ou.t p.ou.t s.p.ou.t s.n.ou.t s.ou.n.d p.ou.n.d m.ou.th s.ou.th p.ou.ch ou.ch b.oi.l s.oi.l
c.oi.l f.oi.l s.p.oi.l j.oi.n j.oy s.oy p.aw j.aw r.aw l.aw c.l.aw f.aw.n m.a.n g.ir.l b.oy j.u.g
l.i.ck l.i.ck.s
