# Crops and shrinks square images, and feeds them to a layer that was trained on 12 by 12.
input images: [count, side, side]
input w: [144, classes]

small = images[:, 2:-2, 2:-2][:, ::2, ::2]
small = small - mean(small, [1, 2], keepdims=True)
scores = reshape(small, [count, -1]) @ w
