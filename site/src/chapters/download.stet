import browser
import ../drawing/picture_file
import ../face { Face }

pub fn download_sketch(face: Face, name: Str) {
  picture = picture_file.svg(face, "{name}, who doesn't exist")
  Files.download(File([picture], "{name.lower_ascii().replace(" ", "-")}.svg"))
}
