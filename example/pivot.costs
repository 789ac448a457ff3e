; The cycles of each instruction.
nop  1
mov  1
li   1
add  1
addi 1
sub  1
andr 1
orr  1
xor  1
shl  1
shr  1
mul  4
div  18
ld   2
st   2
inp  3
outp 3
jmp  2
call 4
ret  4

; A branch has two costs: when it falls through, and when it's taken.
beq  1 3
bne  1 3
blt  1 3
bge  1 3
