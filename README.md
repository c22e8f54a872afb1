# reach
Poses a flat chain or tree of rigid links so that its tips reach targets (2D inverse kinematics).
