# Can This Wave Be Dodged

`dodge` works backward through an arcade stage's sparks, and finds every position from which the
player can still survive.
