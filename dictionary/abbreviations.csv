abbreviation,uses,makes,technique,symbol,wrong side symbol,meaning
k,1,1,,·,-,knit
p,1,1,,-,·,purl
yo,0,1,yarn overs,O,,yarn over
k2tog,2,1,decreases,/,%,knit 2 together
p2tog,2,1,decreases,%,/,purl 2 together
ssk,2,1,decreases,\,,"slip 2 one at a time, knit them together through the back"
skp,2,1,decreases,\,,"slip 1, knit 1, pass the slipped stitch over"
k3tog,3,1,double decreases,⋌,Δ,knit 3 together
p3tog,3,1,double decreases,Δ,⋌,purl 3 together
p5tog,5,1,double decreases,5,,purl 5 together
sk2p,3,1,double decreases,λ,,"slip 1, knit 2 together, pass the slipped stitch over"
s2kp,3,1,double decreases,Λ,,"slip 2 together, knit 1, pass both over"
m1,0,1,increases,M,,lift the bar between stitches and knit it through the back
m1p,0,1,increases,P,,lift the bar between stitches and purl it through the back
kfb,1,2,increases,Y,,knit into the front and back
kpk,1,3,increases,(V),,"knit, purl and knit into one stitch"
kyokyok,1,5,increases,(=V=),,"knit, yarn over, knit, yarn over and knit into one stitch"
sl,1,1,slipped stitches,v,,"slip purlwise, with the yarn on the wrong side"
k1 tbl,1,1,twisted stitches,Ω,~,knit through the back loop
p1 tbl,1,1,twisted stitches,~,Ω,purl through the back loop
c4f,4,4,cables,<<<<,,"hold 2 in front, knit 2, knit the held 2"
c4b,4,4,cables,>>>>,,"hold 2 at the back, knit 2, knit the held 2"
c6f,6,6,cables,<<<<<<,,"hold 3 in front, knit 3, knit the held 3"
c6b,6,6,cables,>>>>>>,,"hold 3 at the back, knit 3, knit the held 3"
mb,1,1,bobbles,@,,"make 5 from 1, work 3 rows on them, knit the 5 together"
