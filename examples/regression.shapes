input x: [samples, features]
input w: [weights, 1]
input truth: [samples]

loss = mean((x @ w - truth)**2)
padded = concat([x, ones([samples, 1])], axis=1)
guess = padded @ w
