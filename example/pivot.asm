; The control routine of a sprinkler pivot with eight towers. On each tick it reads the angle of
; every tower, and drives those that have fallen behind. r0 is always 0.

func check_towers
        li   r1, 0                ; the tower
        li   r2, 8
next_tower:
        call read_angle
        li   r4, 900
        bge  r3, r4, buckled
        li   r4, 520
        blt  r3, r4, in_line
        call drive_motor
in_line:
        addi r1, r1, 1
        blt  r1, r2, next_tower
        ret
buckled:
        outp r0, 0x01             ; Stop the whole pivot.
        ret

; Returns in r3 the mean of four readings from tower r1.
func read_angle
        outp r1, 0x10
        li   r3, 0
        li   r5, 4
sample:
        outp r0, 0x11             ; Start a conversion, and wait for it.
wait:
        inp  r6, 0x12
        beq  r6, r0, wait
        inp  r6, 0x13
        add  r3, r3, r6
        addi r5, r5, -1
        bne  r5, r0, sample
        li   r6, 2
        shr  r3, r3, r6
        ret

; Runs the motor of tower r1 in proportion to its angle, r3.
func drive_motor
        ld   r5, r1, 0x100        ; this tower's gain
        mul  r5, r5, r3
        li   r6, 100
        div  r5, r5, r6
        outp r1, 0x20
        outp r5, 0x21
        ret
